.totals { align-self: start; max-height: 100%; margin-inline: 12px; padding-left: 0; background: var(--panel); font-variant-numeric: tabular-nums; }
.totals :global(:is(th, td)) { background: var(--panel); }

/* A heading has its letter, its sea and its distance on lines of their own. */
.totals :global(thead :is(th, th *)) { line-height: 1.2; white-space: pre; }
.totals :global(thead th) { padding-block: 4px; }

/* A title that names its sea takes two lines, to leave a phone room for the cores. */
.bed { display: block; margin-block: -8px; line-height: 1.15; white-space: normal; }
