.quest {
  display: grid;
  gap: 10px;
  border-top: 5px solid var(--chili);
  outline: none;
}

.solved {
  border-color: var(--gold);
  animation: pop 0.5s ease-out;
}

@keyframes pop {
  40% {
    rotate: -1.5deg;
    scale: 1.04;
    background: #ffefb0;
  }
}

p,
.quest .eyebrow {
  margin: 0;
}

h2 {
  margin: -6px 0 0;
  font-size: 1.6rem;
  line-height: 1.1;
}

.pictured {
  --badge-size: 56px;
  display: flex;
  align-items: center;
  gap: 12px;
}

.pictured :global(.portrait) {
  flex: none;
  width: 72px;
  height: 72px;
  border-radius: 50%;
  background: var(--portrait-backdrop);
}

.overheard,
.solution {
  font: italic 1.15rem/1.25 var(--font-heading);
}

.provenance {
  color: var(--faded-ink);
  font-size: 0.8rem;
}

.progress {
  display: flex;
  align-items: center;
  justify-content: space-between;
  padding-top: 10px;
  border-top: 1px dashed var(--twine);
}

.progress strong {
  color: var(--canal);
}

@media (orientation: landscape) and (width >= 667px) and ((width < 860px) or (height < 520px)) {
  .quest {
    gap: 6px;
  }

  h2 {
    margin-top: -2px;
    font-size: 1.1rem;
  }

  .pictured {
    --badge-size: 36px;
    gap: 8px;
  }

  .pictured :global(.portrait) {
    width: 44px;
    height: 44px;
  }

  .overheard,
  .solution {
    font-size: 0.95rem;
  }

  .progress,
  .progress label {
    gap: 4px;
    font-size: 0.8rem;
  }
}
