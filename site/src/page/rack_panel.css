.rack-buttons { display: flex; align-items: center; gap: 4px; white-space: nowrap; }
.rack-buttons button { padding-inline: 8px; }
.rack-buttons small { margin-left: auto; font-size: 12px; color: var(--muted-foreground); }

.rack { grid-area: 3 / 1 / 4 / 3; display: grid; grid-template: auto minmax(0, 1fr) / minmax(0, 1fr); isolation: isolate; contain: size; border-top: 1px solid var(--line); outline: none; }
.tools { display: flex; align-items: center; gap: clamp(6px, 2%, 24px); min-height: 40px; padding: 0 4px 0 12px; }
label { display: flex; min-width: 0; align-items: center; gap: 6px; font-size: 13px; font-weight: 400; white-space: nowrap; color: var(--muted-foreground); }
select { width: auto; min-width: 0; min-height: 28px; padding-block: 0; }
.close { flex: none; margin-left: auto; }
.tools :global([role="tablist"]) { flex: none; gap: 12px; margin: 0; }
.sheets { position: relative; margin: 0; padding: 0; }
.sheet { position: absolute; inset: 0; display: grid; grid-template: minmax(0, 1fr) / minmax(0, 1fr); }
.covered { visibility: hidden; }
.vacant { margin: 0; padding: 18px; text-align: center; color: var(--muted-foreground); }

/* On a phone, it takes all the room that the sea and the notebook leave. */
@media (max-width: 860px) and (orientation: portrait) {
  .rack { height: calc(100dvh - var(--sea-height) - var(--notebook-height)); min-height: 220px; }
}

@media (max-width: 860px) and (orientation: landscape), (min-width: 861px) and (max-width: 1000px) and (max-height: 480px) {
  .rack { height: 100dvh; }
}
