.notebook {
  grid-area: notebook;
  display: flex;
  flex-direction: column;
  gap: 14px;
  padding: 8px 16px 16px;
  overflow-y: auto;
}

.farewell {
  display: grid;
  gap: 8px;
}

.farewell > * {
  margin: 0;
}

.farewell h2 {
  font-size: 1.5rem;
}

@media (orientation: landscape) and (width >= 667px) and ((width < 860px) or (height < 520px)) {
  .notebook {
    gap: 8px;
    padding: 2px 8px 8px;
    font-size: 0.875rem;
    line-height: 1.3;
  }

  .notebook > :global(.note) {
    padding: 8px 10px;
  }
}
