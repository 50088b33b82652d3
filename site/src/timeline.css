.timeline {
  --thumb: 20px;
  --tallest-mark: 66px;
}

/* The margins put 6:00 and 9:00 on the slider half a mark from the ends of the row. */
.marks,
.stems {
  position: relative;
  display: block;
  width: calc(100% - var(--thumb) + 28px);
  margin-inline: calc((var(--thumb) - 28px) / 2);
}

.marks {
  height: var(--tallest-mark);
}

.mark {
  --badge-size: min(22px, var(--width) - 2px);
  position: absolute;
  bottom: 0;
  display: flex;
  flex-direction: column-reverse;
  align-items: center;
  gap: 0;
  width: var(--width);
  min-height: 20px;
  padding: 1px;
  border: 2px solid var(--twine);
  border-radius: 14px;
  background: #fff;
}

/* The badges close up, if they have to, to fit the row's height. */
.mark :global(.thing-badge + .thing-badge) {
  --step: min(12px, (var(--tallest-mark) - 29px) / (var(--badges) - 1));
  margin-bottom: calc(var(--step) - var(--badge-size));
}

.alone {
  min-height: 16px;
}

.mark:hover,
.mark.current {
  border-color: var(--ink);
}

/* The lit mark's glow goes behind its neighbors, so it's lit inside too. */
.mark:not(.hinted) {
  z-index: 2;
}

.mark.hinted {
  background: var(--hint-yellow);
}

/* The stems reach down onto the slider. */
.stems {
  height: 21px;
  max-width: none;
  margin-bottom: -11px;
  fill: none;
  stroke: #c4a878;
  stroke-width: 1.5;
  pointer-events: none;
}

.stem.current {
  stroke: var(--ink);
}

input {
  display: block;
  width: 100%;
  height: 26px;
  min-height: 0;
  margin: 0;
  padding: 0;
  appearance: none;
  background: linear-gradient(90deg, #9c8cc4, #f8ae98 15%, #ffd27f 40%, #84c9ea) center / 100% 8px no-repeat;
  cursor: pointer;
}

input::-webkit-slider-thumb {
  appearance: none;
  width: var(--thumb);
  height: var(--thumb);
  border: 3px solid var(--ink);
  border-radius: 50%;
  background: var(--gold);
}

input::-moz-range-thumb {
  box-sizing: border-box;
  width: var(--thumb);
  height: var(--thumb);
  border: 3px solid var(--ink);
  border-radius: 50%;
  background: var(--gold);
}

/* A contrast theme would drop the gradient, which is all that draws the track. */
@media (forced-colors: active) {
  input {
    forced-color-adjust: none;
    outline-color: CanvasText;
    background-image: linear-gradient(CanvasText, CanvasText);
  }

  input::-webkit-slider-thumb {
    forced-color-adjust: auto;
  }

  input::-moz-range-thumb {
    forced-color-adjust: auto;
  }
}

.hours {
  display: flex;
  justify-content: space-between;
  color: var(--faded-ink);
  font-size: 0.75rem;
}

@media (orientation: landscape) and (width >= 667px) and ((width < 860px) or (height < 520px)) {
  .timeline {
    --tallest-mark: 56px;
  }

  .hours {
    margin-top: -2px;
    line-height: 1;
  }
}
