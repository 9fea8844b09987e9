@import "stet/look";

@palette { color: #f3bd5b }

:root {
  --radius: 10px;
  --font-heading: "Iowan Old Style", "Palatino Linotype", Palatino, Georgia, serif;
  --night: #17152a;
  --panel: #221f3a;
  --edge: #3a3559;
  --cream: #fbf0da;
  --dim: #b4aecb;
  --lamp: #f3bd5b;
  --memory: #8fc1ff;
  --iron: #1d1a2b;

  /* skipping.css makes Skip this wide, and the messages below leave room for it. */
  --skip-width: 5.5rem;

  /* in_view.stet keeps these up to date. */
  --zoom: 1;
  --view-left: 0px;
  --view-top: 0px;
  --lane-left: 0px;
}

/* The look's buttons and dialogs take the colors of the dusk. The page is always dark. */
:root:has(.dark) {
  --background: var(--night);
  --card: var(--panel);
  --popover: var(--panel);
  --secondary: #37325a;
  --muted: #2b2748;
  --accent: #37325a;
  --border: var(--edge);
  --foreground: var(--cream);
  --card-foreground: var(--cream);
  --popover-foreground: var(--cream);
  --muted-foreground: var(--dim);
}

/* In a window where the page can scroll, a scroll bar that came with a long result would move it. */
@media (width < 52rem) or (height < 44rem) {
  :root:not(:has(:modal)) { overflow-y: scroll }
}

h1, h2 { margin: 0; font-family: var(--font-heading); font-weight: 600 }
h2 { font-size: 1.35rem; line-height: 1.15 }
[aria-disabled="true"] { opacity: 0.5; cursor: default }

.eyebrow { margin: 0; color: var(--lamp); font-size: 0.7rem; letter-spacing: 0.1em; text-transform: uppercase }

.panel {
  display: grid;
  gap: 0.5rem;
  padding: 0.8rem 1rem;
  border: 1px solid var(--edge);
  border-radius: 14px;
  background: var(--panel);
}

/* A note's letter on its color, as on the railings' plaques. */
.disc {
  display: grid;
  place-items: center;
  width: 1.7rem;
  height: 1.7rem;
  border-radius: 50%;
  background: hsl(var(--hue) 85% 70%);
  color: var(--iron);
  font-size: 0.9rem;
  font-weight: 700;
}

dialog header { display: flex; align-items: center; justify-content: space-between }

/* On a phone, a toast covers the page's title and no control. Its own button dismisses it. */
.toasts { --toasts-inset: 0.25rem 7rem auto 0.25rem; max-width: calc(100vw - 7.25rem); margin-inline: auto }
.toast { padding-block: 0.25rem }
.toast [aria-label="Dismiss"] { display: none }

/* Once the title is scrolled away or the page is zoomed, Skip can be at any height, so the toasts keep
   to its right. Stet's own notices, at the window's foot, always do. Like Skip, they all stay in view
   at their usual size. After a win there's no Skip, and it's Next courtyard that needs the room. */
.zoomed-or-past-header:not(:has(.next)) .toasts, #notices {
  --past-skip: calc(max(var(--lane-left), var(--view-left)) + (var(--skip-width) + 0.5rem) / var(--zoom));
  max-width: calc(100% - (var(--past-skip) - var(--view-left)) * var(--zoom) - 0.25rem);
  margin: 0;
  scale: calc(1 / var(--zoom));
}

.zoomed-or-past-header:not(:has(.next)) .toasts {
  --toasts-inset: calc(var(--view-top) + 0.25rem / var(--zoom)) auto auto var(--past-skip);
  transform-origin: top left;
}

#notices {
  inset: auto auto calc(100% - var(--view-top) - (100% - 1rem) / var(--zoom)) var(--past-skip);
  width: max-content;
  transform-origin: bottom left;
}
