.dock {
  grid-area: dock;
  padding: 12px 20px 10px;
  border-top: 4px solid var(--ink);
  background: var(--paper);
}

.meeting,
.riding,
.hops {
  display: flex;
  align-items: center;
  gap: 6px 10px;
}

.meeting {
  justify-content: space-between;
}

.riding {
  --badge-size: 52px;
  flex: none;
}

.riding :global(.thing-badge) {
  padding: 4px;
  border: 3px solid var(--gold);
  border-radius: 50%;
  background: #fff;
}

h2 {
  margin: 0;
  font-size: 1.3rem;
}

p {
  margin: 0;
  color: var(--faded-ink);
}

.hops {
  flex-wrap: wrap;
  justify-content: end;
  gap: 6px;
  outline: none;
}

.hop {
  --badge-size: 30px;
  height: 44px;
  gap: 4px;
  padding: 0 12px 0 6px;
  border: 2px dashed var(--canal);
  border-radius: 99px;
  background: #fff;
}

.hop:hover {
  border-style: solid;
  background: #e6f5ef;
}

.transport {
  display: grid;
  grid-template-columns: 7.5rem 1fr 7.5rem;
  align-items: end;
  gap: 0 14px;
}

.run {
  height: 44px;
  margin-bottom: 8px;
  border-radius: 99px;
  font-weight: 700;
}

@media (width < 860px) {
  .dock {
    display: flex;
    flex-direction: column-reverse;
    padding: 0 14px 12px;
  }

  .meeting {
    flex-direction: column;
    align-items: start;
  }

  .hops {
    min-height: 44px;
    justify-content: start;
  }

  .transport {
    grid-template-columns: 1fr 1fr;
  }

  .transport :global(.timeline) {
    grid-area: 1 / 1 / 2 / 3;
  }
}
