.notebook {
  grid-area: notebook;
  display: flex;
  flex-direction: column;
  gap: 14px;
  padding: 8px 16px 16px;
  overflow-y: auto;
}

.farewell {
  display: grid;
  gap: 8px;
}

.farewell > * {
  margin: 0;
}

.farewell h2 {
  font-size: 1.5rem;
}
