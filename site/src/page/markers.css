.markers { position: absolute; inset: 0; width: 100%; height: 100%; pointer-events: none; }
line { stroke: white; }
circle { fill: var(--panel); stroke: white; }
circle.place { fill: white; stroke: var(--panel); }
text { fill: white; font-size: 11px; font-weight: 700; text-anchor: middle; dominant-baseline: central; }

.scale { position: absolute; inset: auto 0 0; height: 15px; background: #0e121cb0; pointer-events: none; }
.scale span { position: absolute; bottom: 0; height: 14px; padding-left: 3px; border-left: 1px solid; font-size: 10px; line-height: 12px; white-space: nowrap; color: #c9cfdd; }
.scale span:nth-child(even) { height: 7px; }
