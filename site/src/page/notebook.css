.notebook { grid-area: 1 / 1; align-self: end; z-index: 1; width: min(36%, 380px); padding: 18px; pointer-events: none; text-shadow: 0 1px 4px black; }
h2 { margin: 0; font: italic 500 19px/1.2 Georgia, serif; color: var(--sand); }
p { margin: 6px 0 0; line-height: 1.4; color: #c9cfdd; }

@media (max-width: 860px) {
  .notebook { width: auto; min-height: 132px; padding-block: 12px; }
}
