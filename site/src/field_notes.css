/* The height is fixed and each side scrolls, so that choosing a thing moves none of the others. */
.field-notes {
  display: grid;
  grid-template: minmax(0, 1fr) / minmax(0, 1fr) clamp(270px, 34%, 360px);
  gap: 10px;
  height: min(100dvh - 150px, 640px);
}

.index,
.details {
  overflow-y: auto;
  overscroll-behavior: contain;
  scrollbar-width: thin;
}

.index {
  display: flex;
  flex-wrap: wrap;
  align-content: start;
  gap: 12px 24px;
  padding: 0 6px 8px;
  scroll-padding: 28px 0 8px;
}

.entries {
  display: flex;
  flex-wrap: wrap;
  gap: 8px 6px;
}

.entry {
  --badge-size: 30px;
  position: relative;
  display: flex;
  align-items: center;
  gap: 4px;
  min-height: 44px;
  padding: 2px 8px 2px 4px;
  border-radius: 10px;
  font-size: 0.875rem;
  line-height: 1.1;
}

.entry small {
  display: block;
  color: var(--faded-ink);
  font-size: 0.72rem;
}

.ridden {
  border: 2px solid var(--canal);
  background: #fff;
  font-weight: 700;
}

.seen {
  border: 2px dashed #a88f68;
  font-style: italic;
  font-weight: 400;
}

/* The radio button is spread over its whole entry, and shows as a ring round the chosen one. */
.entry input {
  all: unset;
  position: absolute;
  inset: -2px;
  border-radius: inherit;
  cursor: pointer;
}

.entry input::before,
.entry input::after {
  content: none;
}

.entry input:checked {
  box-shadow: 0 0 0 3px var(--ink);
}

.entry input:focus-visible {
  outline: 3px solid var(--chili);
  outline-offset: 2px;
}

.flag {
  position: absolute;
  inset: -9px 2px auto auto;
  display: flex;
  align-items: center;
  gap: 2px;
  padding: 1px 5px;
  border-radius: 8px;
  background: var(--chili);
  color: #fff;
  font: 700 0.7rem/1 var(--font-sans);
  pointer-events: none;
}

.flag :global(svg) {
  width: 1em;
  height: 1em;
}

.subject {
  --badge-size: 1.8em;
  display: flex;
  align-items: center;
  gap: 8px;
  margin: 0;
  font-size: 1.3rem;
}

.distance {
  display: flex;
  align-items: center;
  justify-content: space-between;
  margin: 4px 0;
  color: var(--canal);
  font-weight: 700;
}

.details .eyebrow {
  margin: 12px 0 6px;
}

ol {
  margin: 0;
  padding: 0;
}

li,
.line,
.company,
.company > span {
  display: flex;
  align-items: center;
  gap: 3px;
  margin: 0;
}

.company {
  flex-wrap: wrap;
  gap: 0 8px;
}

time {
  flex: 0 0 2.8em;
  font-weight: 700;
}

.way {
  padding: 4px 8px;
  border-radius: 6px;
  background: var(--pale-canal);
}

.meetings {
  display: grid;
  gap: 6px;
}

.go {
  justify-content: space-between;
  width: 100%;
  height: auto;
  min-height: 44px;
  padding: 3px 8px;
  border: 2px solid var(--canal);
  border-radius: 10px;
  background: #fff;
  box-shadow: 0 2px 0 var(--canal);
  color: inherit;
  font: inherit;
  text-align: start;
  white-space: normal;
}

.go:hover:enabled {
  background: var(--pale-canal);
}

.go > :global(svg) {
  color: var(--canal);
}

@media (width < 560px) {
  .field-notes {
    grid-template: minmax(0, 5fr) minmax(0, 4fr) / minmax(0, 1fr);
  }

  .index {
    margin-inline: -6px;
  }

  .index section {
    width: 100%;
  }

  .entries {
    display: grid;
    grid-template-columns: repeat(auto-fill, minmax(110px, 1fr));
  }
}

@media (width < 560px) or (height < 520px) {
  .details {
    padding: 8px 10px;
    font-size: 0.875rem;
  }

  .subject {
    font-size: 1.1rem;
  }
}
