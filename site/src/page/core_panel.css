section { display: flex; flex: 1; flex-direction: column; gap: 4px; min-height: 0; }
h2 { display: flex; justify-content: space-between; align-items: baseline; margin: 0; font-size: 15px; font-variant-numeric: tabular-nums; }
small { font-size: 12px; font-weight: 400; color: var(--muted-foreground); }
input { width: 100%; min-height: 0; height: 20px; }
.end-note { margin: 0; font-size: 10px; letter-spacing: 0.1em; text-transform: uppercase; color: var(--muted-foreground); }

/* The ruler and the labels reach into the panel's margins. */
.well { position: relative; flex: 1; margin-inline: -16px; overflow: clip; overflow-clip-margin: 5px; }
.tube { position: absolute; inset: 0 0 0 42px; }
canvas { position: absolute; width: 118px; height: 100%; }
.bare { position: absolute; inset: auto 0 0 84px; color: var(--muted-foreground); }

/* A band shows as much of its label as it has room for. */
.band { position: absolute; left: 0; width: 100%; min-height: 0; border-radius: 0; transition: background-color 0.15s; box-shadow: 0 1px 0 #ffffff30 inset; container-type: size; }
.band.dimmed { background: #0e121ca0; color: var(--muted-foreground); }
.band[aria-pressed="true"] strong { color: var(--sand); }
.band span { position: absolute; inset: 0 0 0 122px; display: flex; flex-direction: column; justify-content: center; font-size: 13px; line-height: 1.15; text-align: left; white-space: nowrap; }
@container (height < 30px) { .band small { display: none; } .band strong { font-size: 11px; } }
@container (height < 10px) { .band strong { display: none; } }

@media (prefers-reduced-motion: no-preference) {
  .rising { animation: rise 0.7s ease-out; }
}

@keyframes rise { from { translate: 0 100%; } }
