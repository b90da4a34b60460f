.newspaper {
  --stamp: var(--red);
  padding: .5rem .9rem .6rem;
  background: #efeee8;
  box-shadow: 0 0 0 1px #0002, 0 3px 8px #0003;
  font-family: var(--font-heading);
  text-align: center;
  rotate: -1deg;
  animation: hot-off-the-press .4s ease-out;
}

.good { --stamp: var(--green) }

.flag {
  display: flex;
  justify-content: space-between;
  align-items: center;
  margin: 0;
  padding-bottom: .2rem;
  border-bottom: 3px double;
}

.flag span { font-size: 1.1rem; font-style: italic; font-weight: 700 }

.flag b {
  padding: 0 .5rem;
  background: var(--stamp);
  color: white;
  font: 700 .75rem/1.6 var(--font-sans);
  letter-spacing: .12em;
  text-transform: uppercase;
}

.newspaper h2 {
  margin: .4rem 0 .25rem;
  font-size: 1.6rem;
  line-height: 1.05;
  text-transform: uppercase;
  text-wrap: balance;
}

.story { margin: 0; font-size: .95rem; line-height: 1.25 }

@keyframes hot-off-the-press { from { rotate: -200deg; scale: .1 } }
