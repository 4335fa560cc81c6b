@import "stet/look";
@palette { color: #f5c768; gray: cool }

/* The grains' colors are in src/picture/palette.stet too. */
:root { --gravel: #d9583b; --sand: #f5c768; --mud: #9d86a3; --panel: #0e121c; --line: #262c3d; --font-size: 14px; }
body { margin: 0; background: var(--panel); }

main { display: grid; grid-template: minmax(0, 1fr) auto / minmax(0, 1fr) 310px; height: 100dvh; min-height: 560px; background: var(--panel); }
aside { grid-area: 1 / 2 / 3; display: flex; flex-direction: column; gap: 12px; min-height: 0; padding: 16px 18px; border-left: 1px solid var(--line); }
h1 { margin: 0; font: italic 500 21px/1.2 Georgia, serif; color: var(--sand); }

@media (max-width: 860px) {
  main { display: block; height: auto; }
  aside { height: 640px; border-left: 0; border-top: 1px solid var(--line); }
}
