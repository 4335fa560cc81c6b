.notebook { grid-area: 1 / 1; align-self: end; z-index: 1; width: min(36%, 380px); padding: 18px; pointer-events: none; text-shadow: 0 1px 4px black; }
h2 { margin: 0; font: italic 500 19px/1.2 Georgia, serif; color: var(--sand); }
p { margin: 6px 0 0; line-height: 1.4; color: #c9cfdd; }

@media (min-width: 1001px), (min-width: 861px) and (min-height: 481px) {
  :global(.with-rack) .notebook { grid-area: 1 / 2 / 4; align-self: start; position: sticky; top: 0; z-index: 2; width: auto; height: var(--sea-height); padding: 12px 14px; overflow-y: auto; font-size: clamp(13px, 1.1vw, 14px); background: var(--panel); pointer-events: auto; }
}

/* On a phone its height is fixed, so that a story never moves or covers the band that was tapped.
   That fits the longest story, and a long list of bands after it scrolls. */
@media (max-width: 860px), (max-width: 1000px) and (max-height: 480px) {
  .notebook { position: sticky; top: var(--sea-height); z-index: 2; width: auto; height: var(--notebook-height); padding-block: 12px; overflow-y: auto; background: var(--panel); pointer-events: auto; }
}

@media (max-width: 860px) and (orientation: landscape), (min-width: 861px) and (max-width: 1000px) and (max-height: 480px) {
  .notebook { position: fixed; inset: auto var(--core-width) 0 0; }
}
