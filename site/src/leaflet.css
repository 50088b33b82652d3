.leaflet {
  background: var(--paper);
  color: var(--ink);
}

.spread {
  width: 1120px;
  max-width: calc(100vw - 20px);
  background: var(--kraft);
}

header {
  display: flex;
  align-items: center;
  justify-content: space-between;
}

h2 {
  margin: 0;
  font-size: 1.7rem;
}
