.stage { grid-area: 1 / 1; position: relative; overflow: hidden; }
canvas { position: absolute; inset: 0; width: 100%; height: 100%; touch-action: none; cursor: crosshair; }
.alert { position: absolute; inset: 16px 16px auto; }
.sea-number { position: absolute; inset: 4px 4px auto auto; margin: 0; padding: 1px 9px; border-radius: 12px; background: #0e121cc0; font-size: 13px; font-weight: 600; pointer-events: none; }

.hint { position: absolute; margin: 0; padding: 2px 9px; translate: 12px 14px; border-radius: 12px; background: #0e121cc0; font-size: 12px; white-space: nowrap; pointer-events: none; }
.hint.flipped { translate: calc(-100% - 12px) 14px; }

/* The sea stays in view while the core or the rack is read. */
@media (min-width: 1001px), (min-width: 861px) and (min-height: 481px) {
  :global(.with-rack) .stage { grid-area: 1 / 1 / 4; position: sticky; top: 0; z-index: 2; height: var(--sea-height); }
}

@media (max-width: 860px) and (orientation: portrait) {
  .stage { position: sticky; top: 0; z-index: 2; height: var(--sea-height); }
}

@media (max-width: 860px) and (orientation: landscape), (min-width: 861px) and (max-width: 1000px) and (max-height: 480px) {
  .stage { position: fixed; inset: 0 var(--core-width) var(--notebook-height) 0; }
}
