/* Whatever the picture's shape, the shelf is in its upper half (see src/picture/scene.stet). */
.notebook { grid-area: 1 / 1; align-self: end; z-index: 1; display: flex; flex-direction: column; width: min(36%, 380px); max-height: 50%; padding: 0 18px 18px; pointer-events: none; text-shadow: 0 1px 4px black; }
h2 { margin: 0; font: italic 500 19px/1.2 Georgia, serif; color: var(--sand); }
p { margin: 6px 0 0; line-height: 1.4; color: #c9cfdd; }

/* The list gets the room that the story leaves, which is at least a line. It scrolls by whole
   pixels, so it has one to spare. */
.bands { min-height: calc(1.4em + 1px); margin-top: 6px; padding-bottom: 1px; overflow-y: auto; scrollbar-width: thin; }
.bands p { margin: 0; }
.bands.long { pointer-events: auto; }

/* In a small picture, the story needs more words to a line to fit under the shelf. */
@media (min-width: 861px) and (max-width: 1050px) and (min-height: 481px) and (max-height: 720px) {
  .notebook { width: 270px; font-size: 13px; }
}

@media (min-width: 1001px), (min-width: 861px) and (min-height: 481px) {
  :global(.with-rack) .notebook { grid-area: 1 / 2 / 4; align-self: start; position: sticky; top: 0; z-index: 2; width: auto; height: var(--sea-height); max-height: none; padding: 12px 14px; overflow-y: auto; font-size: clamp(13px, 1.1vw, 14px); background: var(--panel); pointer-events: auto; }
}

/* On a phone its height is fixed, so that a story never moves or covers the band that was tapped.
   That fits the longest story, and a long list of bands after it scrolls. */
@media (max-width: 860px), (max-width: 1000px) and (max-height: 480px) {
  .notebook { position: sticky; top: var(--sea-height); z-index: 2; width: auto; height: var(--notebook-height); max-height: none; padding-block: 12px; overflow-y: auto; background: var(--panel); pointer-events: auto; }
}

@media (max-width: 860px) and (orientation: landscape), (min-width: 861px) and (max-width: 1000px) and (max-height: 480px) {
  .notebook { position: fixed; inset: auto var(--core-width) 0 0; }
}

@media (max-width: 660px) and (orientation: landscape) {
  .notebook { padding: 8px 12px; font-size: 12px; }
}
