.sidebar {
  grid-area: sidebar;
  display: flex;
  flex-direction: column;
  gap: 14px;
  padding: 8px 16px 16px;
  overflow-y: auto;
  outline: none;
}

.lead {
  display: grid;
  grid-template-columns: 1fr auto;
  align-items: center;
  gap: 6px;
  border-top: 5px solid var(--canal);
  outline: none;
  /* This leaves room for a later step that takes two lines. */
  scroll-margin: 8px 0 32px;
}

.lead h2 {
  margin: 0;
  font-size: 1.1em;
  line-height: 1.15;
}

.lead .hint {
  grid-column: 1 / -1;
  padding-block: 0.4em;
}

.farewell {
  display: grid;
  gap: 8px;
}

.farewell > * {
  margin: 0;
}

.farewell h2 {
  font-size: 1.5rem;
}

@media (orientation: landscape) and (width >= 667px) and ((width < 860px) or (height < 520px)) {
  .sidebar {
    gap: 8px;
    padding: 2px 8px 8px;
    font-size: 0.875rem;
    line-height: 1.3;
  }

  .sidebar > :global(.paper) {
    padding: 8px 10px;
  }
}
