.timeline {
  --thumb: 20px;
  --badge-size: 22px;
}

/* The margins line the marks up with the middle of the slider's thumb. */
.marks {
  position: relative;
  height: 66px;
  margin-inline: calc(var(--thumb) / 2);
}

.mark {
  position: absolute;
  bottom: 0;
  display: flex;
  flex-direction: column-reverse;
  align-items: center;
  gap: 0;
  width: 28px;
  min-height: 20px;
  padding: 1px;
  border: 2px solid #d9c49c;
  border-radius: 14px;
  background: #fff;
  translate: -50%;
}

.mark :global(.thing-badge + .thing-badge) {
  margin-bottom: -10px;
}

.alone {
  width: 16px;
  min-height: 16px;
}

.mark::after {
  content: "";
  position: absolute;
  top: 100%;
  height: 11px;
  border-left: 2px solid;
  border-color: inherit;
  pointer-events: none;
}

.mark:hover,
.mark.current {
  z-index: 1;
  border-color: var(--ink);
}

/* Marks can overlap, and the one to press next stays on top. */
.mark.hinted {
  z-index: 2;
}

input {
  display: block;
  width: 100%;
  height: 26px;
  min-height: 0;
  margin: 0;
  padding: 0;
  appearance: none;
  background: linear-gradient(90deg, #9c8cc4, #f8ae98 15%, #ffd27f 40%, #84c9ea) center / 100% 8px no-repeat;
  cursor: pointer;
}

input::-webkit-slider-thumb {
  appearance: none;
  width: var(--thumb);
  height: var(--thumb);
  border: 3px solid var(--ink);
  border-radius: 50%;
  background: var(--gold);
}

input::-moz-range-thumb {
  box-sizing: border-box;
  width: var(--thumb);
  height: var(--thumb);
  border: 3px solid var(--ink);
  border-radius: 50%;
  background: var(--gold);
}

.hours {
  display: flex;
  justify-content: space-between;
  color: var(--faded-ink);
  font-size: 0.75rem;
}
