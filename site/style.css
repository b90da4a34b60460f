@import "stet/look";

@palette { color: #14566b; gray: warm }

:root {
  --ink: #14202e;
  --faded-ink: #5b5648;
  --paper: #fdf7e7;
  --rule: #d5c7a3;
  --sand: #ead9ae;
  --gold: #f6c445;
  --red: #b0233b;
  --green: #1c6b45;
  --carbon: #2c49b0;
  --font-size: .95rem;
  --font-heading: "Iowan Old Style", "Palatino Linotype", Palatino, Georgia, "Liberation Serif", serif;
}

html, body, main { min-height: 100dvh; background: var(--sand); color: var(--ink) }

.sea {
  overflow: clip;
  background:
    repeating-conic-gradient(from 150deg at 35% -30%, #fff0 0 4deg, #ffffff09 5deg 8deg, #fff0 9deg),
    linear-gradient(#0c3446, #14647a 30%, #0e4257);
}

/* The picture is as large as it can be while the whole of it fits in the window. */
.court {
  --desk-width: clamp(26rem, 39vw, 32rem);
  display: grid;
  grid-template-columns: minmax(0, clamp(30rem, 100dvh - 3.5rem, 60rem)) var(--desk-width);
  gap: 0 2rem;
  justify-content: center;
  align-items: start;
  padding: 0 1.5rem 1rem;
}

.masthead {
  grid-column: 1 / -1;
  display: flex;
  flex-wrap: wrap;
  align-items: center;
  gap: .5rem 2rem;
  padding-block: .7rem;
  color: var(--paper);
}

.save-notice { flex-basis: 100%; display: flex; align-items: center; gap: 1rem }
.save-notice p { flex: auto; margin: 0 }

/* The desk comes first for the keyboard, which would otherwise have every tooth to get past. */
.picture { grid-area: 2 / 1 }

h1 { margin: 0 auto 0 0; font-size: 1.9rem; font-style: italic; color: inherit }

h2 { margin: 0; font: 700 1.8rem/1.15 var(--font-heading) }
h2:focus-visible { outline: none }

.kicker {
  margin: 0;
  color: var(--red);
  font-size: .75rem;
  font-weight: 700;
  letter-spacing: .12em;
  text-transform: uppercase;
}

.remark { margin: 0; color: var(--faded-ink); font-size: .86rem; line-height: 1.35 }
button.primary { min-height: 2.75rem; font: 700 1.1rem var(--font-heading) }

.paper {
  width: min(40rem, 100vw - 1rem);
  max-width: none;
  border: 2px solid var(--ink);
  background: var(--paper);
  color: var(--ink);
}

.paper h3 { margin: 0 0 .2rem; font: 700 1.15rem var(--font-heading) }
.paper div p { margin-block: 0 }
.shut { position: absolute; inset: .5rem .5rem auto auto; margin: 0 }
.paper > h2, .confirm h2 { margin-bottom: .6rem }
.ledger { width: min(62rem, 100vw - 1rem) }
.ledger tr { --row-background: var(--paper) }
.ledger th { background: var(--paper) }
.office { position: relative; display: grid; grid-template-columns: minmax(0, 1fr); gap: .5rem }

.slip {
  margin: 0;
  padding: .5rem .9rem;
  border-radius: .5rem;
  background: #0b2f40;
  color: var(--paper);
  font-size: .88rem;
}

.slip b { color: var(--gold) }
.slip.alarming { background: #7e1629 }
.choices { display: grid; gap: .5rem }

@media (max-width: 56rem) {
  .court { --desk-width: 36rem; grid-template-columns: minmax(0, 36rem); padding-inline: .6rem }
  .masthead { column-gap: .5rem }
  h1 { font-size: 1.45rem }
}

@media (prefers-reduced-motion: reduce) {
  * { animation: none !important; transition: none !important }
}
