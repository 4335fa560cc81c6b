.ruler { position: absolute; inset: 0 100% 0 auto; pointer-events: none; }
span { position: absolute; right: 0; display: flex; align-items: center; gap: 1px; translate: 0 50%; font-size: 10px; line-height: 1; white-space: nowrap; color: #c9cfdd; }
span::after { content: ""; width: 4px; border-top: 1px solid; }
