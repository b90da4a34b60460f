.speech { display: flex; gap: .75rem; align-items: center }
.speech p { margin: 0 }
.speech q { font: italic 1.08rem/1.3 var(--font-heading) }
.speech small { display: block; color: var(--faded-ink) }

.picker {
  display: grid;
  grid-template-columns: repeat(5, minmax(0, 1fr));
  gap: .25rem;
  margin: 0;
  padding: 0;
  border: 0;
}

.picker legend { padding: 0; margin-bottom: .3rem; font-weight: 700 }

.picker label {
  --portrait: 2.8rem;
  position: relative;
  display: flex;
  flex-direction: column;
  align-items: center;
  gap: 0;
  padding: .3rem 0 .15rem;
  border: 2px solid transparent;
  border-radius: .5rem;
  background: color-mix(in srgb, var(--post) 20%, transparent);
  font-size: .76rem;
  text-align: center;
  cursor: pointer;
}

.picker label:hover { border-color: var(--post) }
.picker label:has(:checked) { border-color: var(--ink); background: var(--post); font-weight: 700 }
.picker label:has(:focus-visible) { outline: 2px solid var(--ink); outline-offset: 2px }

.picker input {
  position: absolute;
  inset: 0;
  z-index: 1;
  width: 100%;
  height: 100%;
  margin: 0;
  opacity: 0;
  cursor: inherit;
}

.seal {
  position: absolute;
  top: -.35rem;
  padding: 0 .3rem;
  rotate: -7deg;
  background: var(--red);
  color: white;
  font-size: .68rem;
  line-height: 1.4;
  white-space: nowrap;
}

.choice {
  display: grid;
  grid-template-columns: 1fr auto;
  gap: .1rem .75rem;
  align-items: baseline;
  width: 100%;
  height: auto;
  padding: .45rem .75rem;
  border: 1.5px solid var(--ink);
  border-radius: .5rem;
  background: #fffefa;
  box-shadow: 0 2px 0 var(--ink);
  color: var(--ink);
  text-align: start;
  white-space: normal;
}

.choice:enabled:hover { background: #ffedb3 }
.choice:disabled { border-style: dashed; box-shadow: none; background: none; opacity: .65 }
.choice strong { font: 700 1.08rem/1.25 var(--font-heading) }

.choice small {
  grid-column: 1 / -1;
  color: var(--faded-ink);
  font-size: .82rem;
  font-weight: 400;
  line-height: 1.3;
}

.fatal { color: var(--red) }
.stakes { font-size: .9rem; font-weight: 700; white-space: nowrap }

@media (max-width: 30rem) {
  .picker label { font-size: .66rem }
  .seal { padding-inline: .15rem; font-size: .62rem }
}
