/* A band shows as much of its label as it has room for. */
.band { position: absolute; left: 0; display: flex; align-items: center; justify-content: start; width: 100%; min-height: 0; padding: 0 0 0 calc(var(--picture-width) + 4px); border-radius: 0; transition: background-color 0.15s; box-shadow: 0 1px 0 #ffffff30 inset; container-type: size; }
.band.dimmed { background: #0e121ca0; color: var(--muted-foreground); }
.band[aria-pressed="true"] strong { color: var(--sand); }
span { display: flex; flex-direction: column; font-size: 13px; line-height: 1.15; text-align: left; white-space: nowrap; pointer-events: none; }
small { font-size: 12px; font-weight: 400; color: var(--muted-foreground); }
@container (height < 30px) { small { display: none; } strong { font-size: 11px; } }
@container (height < 10px) { strong { display: none; } }

/* A kept band may be taller than the rack, so its label follows the scrolling. If it's too thin for
   its label, that shows over its neighbors' while it's pointed at or has the focus. */
.kept { scroll-margin: 56px 0 44px 48px; }
.kept span { position: sticky; top: 42px; bottom: 44px; scroll-margin: 42px 4px 44px var(--picture-width); }
.kept:is(:hover, :focus) { z-index: 1; }
@container (height < 30px) {
  .kept:is(:hover, :focus) span { background: var(--panel); box-shadow: 0 0 3px 2px var(--panel); }
  .kept:is(:hover, :focus) :is(strong, small) { display: block; }
}
