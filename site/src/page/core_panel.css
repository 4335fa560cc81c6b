section { display: flex; flex: 1; flex-direction: column; gap: 4px; min-height: 0; }
h2 { display: flex; justify-content: space-between; align-items: baseline; margin: 0; font-size: 15px; font-variant-numeric: tabular-nums; }
small { font-size: 12px; font-weight: 400; color: var(--muted-foreground); }
input { width: 100%; min-height: 0; height: 20px; }
.end-note { margin: 0; font-size: 10px; letter-spacing: 0.1em; text-transform: uppercase; color: var(--muted-foreground); }

/* The ruler and the labels reach into the panel's margins. */
.well { position: relative; flex: 1; margin-inline: -16px; overflow: clip; overflow-clip-margin: 5px; }
.tube { --picture-width: 118px; position: absolute; inset: 0 0 0 42px; }
canvas { position: absolute; width: var(--picture-width); height: 100%; }
.bare { position: absolute; inset: auto 0 0 84px; color: var(--muted-foreground); }

@media (prefers-reduced-motion: no-preference) {
  .rising { animation: rise 0.7s ease-out; }
}

@keyframes rise { from { translate: 0 100%; } }
