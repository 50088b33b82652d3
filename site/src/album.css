.album {
  display: grid;
  gap: 10px;
}

.books {
  display: flex;
  flex-wrap: wrap;
  gap: 6px;
}

.books button {
  flex: 1 1 auto;
  flex-direction: column;
  gap: 2px;
  height: auto;
  padding: 6px;
  background: var(--kraft);
  font-size: 0.875rem;
}

.stamps {
  display: flex;
  justify-content: space-between;
}

.stamp {
  display: grid;
  place-items: center;
  width: min(42px, 16%);
  aspect-ratio: 1;
  overflow: hidden;
  border: 2px dashed var(--twine);
  border-radius: 50%;
  color: var(--faded-ink);
}

.earned {
  border: 2px solid var(--gold);
  background: var(--portrait-backdrop);
}

.seals {
  display: flex;
  flex-wrap: wrap;
  gap: 8px;
  padding: 0;
}

.seal {
  display: grid;
  place-content: center;
  justify-items: center;
  gap: 3px;
  width: 120px;
  height: 120px;
  margin: 0;
  padding: 14px;
  border-radius: 50%;
  outline: 2px dashed var(--gold);
  outline-offset: -7px;
  background: var(--chili);
  color: var(--paper);
  font-size: 0.8rem;
  line-height: 1.05;
  text-align: center;
  rotate: -6deg;
}

.seal strong {
  font-family: var(--font-heading);
  font-size: 1.05rem;
}

.postcards {
  display: grid;
  grid-template-columns: repeat(auto-fill, minmax(min(290px, 100%), 1fr));
  gap: 30px 22px;
  padding-top: 12px;
}

.postcard {
  position: relative;
  display: grid;
  align-content: start;
  gap: 8px;
  padding-top: 20px;
  rotate: -1deg;
}

.postcard:nth-child(even) {
  rotate: 0.8deg;
}

/* This is a strip of tape. */
.postcard::before {
  content: "";
  position: absolute;
  inset: -11px 36% auto;
  height: 22px;
  background: repeating-linear-gradient(45deg, #e2705ecc 0 6px, #f3a596cc 6px 12px);
  rotate: 3deg;
}

.postcard:nth-child(even)::before {
  background: repeating-linear-gradient(45deg, #47a396cc 0 6px, #9ad3c6cc 6px 12px);
  rotate: -4deg;
}

.postcard .eyebrow,
h3 {
  margin: 0;
}

h3 {
  font-size: 1.3rem;
}

.shortest {
  color: var(--chili);
}

.ridden,
.ridden li {
  --badge-size: 20px;
  display: flex;
  flex-wrap: wrap;
  align-items: center;
  gap: 2px 4px;
  margin: 0;
  padding: 0;
  font-size: 0.8rem;
}

.ridden li + li::before {
  content: "↷";
}
