.chart { overflow: auto; outline-offset: -2px; }

.headings { position: sticky; top: 0; z-index: 3; display: flex; width: max-content; min-width: 100%; height: 38px; padding-left: 48px; border-bottom: 1px solid var(--line); background: var(--panel); }
header { display: grid; grid-template-columns: auto auto; place-content: center start; align-items: center; column-gap: 8px; width: 288px; white-space: nowrap; }
header:last-child { width: 224px; }
h3 { margin: 0; font-size: 14px; line-height: 1.2; }
header small { grid-row: 2; font-size: 12px; line-height: 1.2; color: var(--muted-foreground); }
header button { grid-area: 1 / 2 / 3; }
