.dock {
  grid-area: dock;
  padding: 12px 20px 10px;
  border-top: 4px solid var(--ink);
  background: var(--paper);
}

.meeting,
.riding,
.hops {
  display: flex;
  align-items: center;
  gap: 6px 10px;
}

.meeting {
  justify-content: space-between;
}

.riding {
  --badge-size: 52px;
  flex: none;
}

.riding :global(.thing-badge) {
  padding: 4px;
  border: 3px solid var(--gold);
  border-radius: 50%;
  background: #fff;
}

h2 {
  margin: 0;
  font-size: 1.3rem;
}

p {
  margin: 0;
  color: var(--faded-ink);
}

/* The row scrolls and doesn't wrap, so that a crowded meeting can't change the picture's size. */
.hops {
  gap: 8px;
  max-width: 100%;
  margin-block: -8px;
  padding: 8px 8px 8px 0;
  overflow-x: auto;
  outline: none;
  line-height: 1.05;
  scrollbar-width: thin;
}

.hop {
  --badge-size: 30px;
  flex: 0 1 auto;
  min-width: min-content;
  height: 44px;
  gap: 4px;
  padding: 0 12px 0 6px;
  border: 2px dashed var(--canal);
  border-radius: 99px;
  background: #fff;
  font-size: 0.875rem;
  line-height: 1.05;
  white-space: normal;
}

.hop:hover {
  border-style: solid;
  background: var(--pale-canal);
}

.transport {
  display: grid;
  grid-template-columns: 7.5rem 1fr 7.5rem;
  align-items: end;
  gap: 0 14px;
}

.run {
  height: 44px;
  margin-bottom: 8px;
  border-radius: 99px;
  font-weight: 700;
}

@media (orientation: landscape) and (width >= 667px) and ((width < 860px) or (height < 520px)) {
  .dock {
    padding: 4px 8px 2px;
  }

  .meeting {
    height: 48px;
  }

  .riding {
    max-width: 45%;
  }

  /* In a wide font, the words need its room. */
  .riding :global(.thing-badge) {
    display: none;
  }

  h2 {
    font-size: 0.95rem;
    line-height: 1.1;
  }

  p {
    font-size: 0.8rem;
    line-height: 1.1;
  }

  .hop {
    --badge-size: 24px;
    height: 40px;
    padding-inline: 4px 8px;
    font-size: 0.8rem;
  }

  .transport {
    grid-template-columns: 4.2rem 1fr 4.2rem;
    gap: 0 8px;
  }

  .run {
    flex-direction: column;
    gap: 2px;
    height: 56px;
    padding: 0;
    border-radius: 16px;
    font-size: 0.8rem;
  }

  .run :global(svg) {
    order: -1;
  }
}

@media (width < 667px) or (orientation: portrait) {
  .dock {
    display: flex;
    flex-direction: column-reverse;
    padding: 0 14px 12px;
  }

  .meeting {
    flex-direction: column;
    align-items: start;
  }

  .hops {
    flex-wrap: wrap;
    min-height: 60px;
  }

  .transport {
    grid-template-columns: 1fr 1fr;
  }

  .transport :global(.timeline) {
    grid-area: 1 / 1 / 2 / 3;
  }
}
