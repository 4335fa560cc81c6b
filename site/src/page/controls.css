.controls { display: grid; gap: 10px; padding: 12px 18px; border-top: 1px solid var(--line); }
.controls button { padding-inline: 10px; }
.grains { display: grid; grid-template-columns: repeat(auto-fit, minmax(180px, 1fr)); gap: 10px 3vw; }

.grain { min-height: 58px; }
.grain-gravel { --grain: var(--gravel); }
.grain-sand { --grain: var(--sand); }
.grain-mud { --grain: var(--mud); }
.grain label { display: flex; flex-wrap: wrap; align-items: center; gap: 0 8px; font-size: 13px; font-weight: 400; color: var(--muted-foreground); }
.grain label span { min-width: 11.5em; }
.grain strong { color: var(--grain); }
.grain input { flex: 1 1 80px; width: 80px; min-height: 0; height: 20px; }

.sum { display: flex; margin: 4px 0 0; font-size: 12px; line-height: 1.25; font-variant-numeric: tabular-nums; color: var(--muted-foreground); }
.sum span { flex: 1; text-align: center; color: var(--foreground); }
.sum small { display: block; font-size: 11px; color: var(--muted-foreground); }
