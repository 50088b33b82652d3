@import "stet/look";

@palette { color: #b93f28; gray: warm }

:root {
  --font-heading: "Iowan Old Style", "Palatino Linotype", Palatino, Georgia, "Liberation Serif", serif;
  --font-size: 15px;
  --paper: #fff9ea;
  --kraft: #f3e4c3;
  --twine: #d9c49c;
  --ink: #3b2417;
  --faded-ink: #735a44;
  --gold: #f5c02c;
  --hint-yellow: #ffe9a0;
  --canal: #24796f;
  --pale-canal: #e6f5ef;
  --portrait-backdrop: #a9dacb;
  --chili: #b93f28;
}

.market {
  --column: 340px;
  display: grid;
  grid-template:
    "stage masthead" auto
    "stage sidebar" minmax(0, 1fr)
    "dock sidebar" auto
    / minmax(0, 1fr) var(--column);
  height: 100dvh;
  min-height: 280px;
  background: var(--kraft);
  color: var(--ink);
}

.masthead {
  grid-area: masthead;
  display: flex;
  flex-wrap: wrap;
  align-items: center;
  justify-content: space-between;
  padding: 12px 12px 8px 18px;
}

h2,
h3 {
  font-family: var(--font-heading);
}

.masthead p {
  flex-basis: 100%;
  margin: 2px 0 0;
  color: var(--faded-ink);
  font-size: 0.875rem;
}

.masthead h1 {
  margin: 0;
  font-size: 1.45rem;
}

.masthead em {
  color: var(--chili);
}

.paper {
  padding: 14px;
  border-radius: 6px;
  background: var(--paper);
  box-shadow: 0 1px 2px #3b241730, 0 4px 12px #3b241714;
}

.eyebrow {
  margin: 0 0 6px;
  color: var(--faded-ink);
  font: 700 0.72rem var(--font-sans);
  letter-spacing: 0.08em;
  text-transform: uppercase;
}

/* This says what to do next, on the quest's card or a lead's. */
.hint {
  margin: 0;
  padding: 8px 10px;
  border-radius: 6px;
  background: var(--hint-yellow);
  font-weight: 600;
}

/* This is the button to press next, whether it's lit by "Show the way" or by a lead. */
.market .hinted {
  z-index: 1;
  box-shadow: 0 0 0 4px var(--gold);
  animation: beckon 0.8s ease-in-out infinite alternate;
}

@keyframes beckon {
  to {
    box-shadow: 0 0 0 7px #f5c02c88;
  }
}

/* A contrast theme drops shadows and fills. The lit button is a solid patch of the theme's own
   highlight, where the focus is only a line. That has to outrank each part's own colors. */
@media (forced-colors: active) {
  .market .hinted {
    forced-color-adjust: none;
    border-color: Highlight !important;
    outline-color: CanvasText;
    outline-offset: 5px;
    background: Highlight !important;
    color: HighlightText;
    box-shadow: 0 0 0 4px Highlight;
    animation: none;
  }
}

@media (prefers-reduced-motion: reduce) {
  .market * {
    animation: none !important;
    transition: none !important;
  }
}

/* A mark's tooltip opens over the slider, which still has to get the pointer. */
.click-through {
  pointer-events: none;
}

.thing-badge {
  flex: none;
  width: var(--badge-size, 26px);
  height: var(--badge-size, 26px);
}

/* A sideways phone gets the same layout in a smaller form. The parts' sheets repeat this query. */
@media (orientation: landscape) and (width >= 667px) and ((width < 860px) or (height < 520px)) {
  .market {
    --column: 240px;
  }

  .masthead {
    flex-wrap: nowrap;
    padding: 2px 4px 0 12px;
  }

  .masthead h1 {
    font-size: 1.05rem;
  }

  .masthead p {
    display: none;
  }
}

@media (width < 667px) or (orientation: portrait) {
  .market {
    --column: 100%;
    grid-template: "masthead" auto "stage" max(36svh, 45vw, 250px) "dock" auto "sidebar" 1fr / minmax(0, 1fr);
    height: auto;
    min-height: 100dvh;
  }
}

/* All that follows is for "Found out!", which is a toast (see found_out.stet).

   It lies over the title, short of the help button. While the whole picture is in sight, nothing
   there can be pressed. An open dialog has it at the bottom instead, away from Close. */
.toasts:not(dialog *) {
  --edge-gap: 4px;
  /* On a touch screen the help button is 44px wide, beside 12px of the masthead's padding. */
  --room-for-help: calc(44px + 12px + var(--edge-gap));
  --toasts-inset: var(--edge-gap) var(--room-for-help) auto auto;
  width: calc(var(--column) - var(--room-for-help) - var(--edge-gap));
}

.toast {
  gap: 2px;
  /* This is the title's row, with that button and padding, so a short message hides it all too. */
  min-height: calc(12px + 44px);
  margin: 0;
  padding: 4px 2px 4px 8px;
  font-size: 0.875rem;
  line-height: 1.2;
}

/* Its blank button is there only so that it can be taken back. */
.toast button:empty {
  display: none;
}

@media (orientation: landscape) and (width >= 667px) and ((width < 860px) or (height < 520px)) {
  /* A sideways phone's masthead has only 4px of padding, and can spare only half the gap. */
  .toasts:not(dialog *) {
    --room-for-help: calc(44px + 4px + var(--edge-gap) / 2);
  }

  .toast {
    font-size: 0.75rem;
  }

  /* The longest message takes five lines of 0.9rem, and a rem more for its padding and its gaps.
     That room is kept for as long as the answer shows, so that no button moves when it goes. */
  .market:has(.solved) .masthead {
    min-height: calc(5 * 0.9rem + 1rem);
  }
}
