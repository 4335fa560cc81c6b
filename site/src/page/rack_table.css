.totals { align-self: start; max-height: 100%; margin-inline: 12px; background: var(--panel); font-variant-numeric: tabular-nums; }
.totals :global(:is(th, td)) { background: var(--panel); }
