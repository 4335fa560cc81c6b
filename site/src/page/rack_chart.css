.frame { position: relative; }
.frame > :global(:first-child) { z-index: 1; }
.chart { position: absolute; inset: 0; isolation: isolate; overflow: auto; overflow-anchor: none; outline-offset: -2px; }

.headings { position: sticky; top: 0; z-index: 3; min-width: 100%; border-bottom: 1px solid var(--line); background: var(--panel); }
header { position: absolute; inset-block: 0; display: grid; grid-template-columns: auto auto; place-content: center start; align-items: center; column-gap: 8px; white-space: nowrap; }
h3 { margin: 0; font-size: 14px; line-height: 1.2; white-space: nowrap; }
header small { grid-row: 2; font-size: 12px; line-height: 1.2; color: var(--muted-foreground); }
header button { grid-area: 1 / 2 / 3; }

.cores { position: relative; overflow: clip; }
.level { position: absolute; inset-inline: 48px 0; border-top: 1px dashed white; pointer-events: none; }
.kept-core { position: absolute; }
canvas { position: absolute; width: var(--picture-width); }
.tube { position: absolute; inset: auto 0 0; }
.bare { position: absolute; top: 100%; margin: 7px 0 0; font-size: 12px; white-space: nowrap; color: var(--muted-foreground); }

/* The rock that a core stands on. */
.kept-core::after { content: ""; position: absolute; top: 100%; width: calc(var(--picture-width) * 68 / 118); height: 4px; background: #39415a; }
