@import "stet/look";
@palette { color: #f5c768; gray: cool }

/* The grains' colors are in src/picture/palette.stet too. */
:root { --gravel: #d9583b; --sand: #f5c768; --mud: #9d86a3; --panel: #0e121c; --line: #262c3d; --font-size: 14px; }
body { margin: 0; background: var(--panel); }

main { display: grid; grid-template: minmax(0, 1fr) auto / minmax(0, 1fr) 310px; height: 100dvh; min-height: 560px; background: var(--panel); }
aside { grid-area: 1 / 2 / 3; display: flex; flex-direction: column; gap: 12px; min-height: 0; padding: 16px 18px; border-left: 1px solid var(--line); }
h1 { margin: 0; font: italic 500 21px/1.2 Georgia, serif; color: var(--sand); }

/* With the rack open, the story moves out beside a smaller sea. Those two and today's core stay in
   view if the rest has to scroll. src/page/stage.css and notebook.css have the same query. */
@media (min-width: 1001px), (min-width: 861px) and (min-height: 481px) {
  :root { --sea-height: max(210px, 33dvh); }
  :root:has(.with-rack) { scroll-padding-top: var(--sea-height); }
  main.with-rack { grid-template: var(--sea-height) auto minmax(min(340px, 100dvh - var(--sea-height)), 1fr) / minmax(0, 1fr) clamp(300px, 28vw, 380px) 310px; height: auto; min-height: 100dvh; }
  .with-rack > .controls { grid-area: 2 / 1 / 3 / 3; }
  .with-rack > aside { grid-area: 1 / 3 / 4; position: sticky; top: 0; height: 100dvh; }
}

/* On a phone, the sea and the notebook stay in view, and the rest scrolls under or beside them.
   src/page/stage.css and rack_panel.css have the same two queries. notebook.css has the second, and
   one of its own that covers a phone either way up. */
@media (max-width: 860px) and (orientation: portrait) {
  :root { --sea-height: min(60vw, 40dvh); --notebook-height: 176px; scroll-padding-top: calc(var(--sea-height) + var(--notebook-height)); }
  main { display: block; height: auto; }

  /* The core fills the rest of the screen, once the title has scrolled away. */
  aside { height: calc(100dvh - var(--sea-height) - var(--notebook-height) + 46px); min-height: 280px; border-left: 0; border-top: 1px solid var(--line); }
}

@media (max-width: 860px) and (orientation: landscape), (min-width: 861px) and (max-width: 1000px) and (max-height: 480px) {
  :root { --core-width: 310px; --notebook-height: 160px; }
  main { display: block; width: var(--core-width); height: auto; margin-left: auto; border-left: 1px solid var(--line); }
  aside { height: calc(100dvh + 46px); border-left: 0; border-top: 1px solid var(--line); }
}
