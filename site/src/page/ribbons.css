.ribbons { position: absolute; width: 100%; height: 100%; }
.ribbon { fill: currentColor; fill-opacity: 0.2; stroke: currentColor; stroke-opacity: 0.6; transition: opacity 0.15s; }
.ribbon.dimmed { opacity: 0.25; }
