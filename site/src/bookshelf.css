.library { max-width: 64rem; margin-inline: auto; padding: 1rem .8rem 3rem; text-align: center }

/* The books wrap onto further shelves, so the planks are a repeating background. */
.shelf {
  display: flex;
  flex-wrap: wrap;
  justify-content: center;
  gap: 0 2px;
  margin-bottom: 1.5rem;
  background: linear-gradient(transparent 13.2rem, #6d4526 0) 0 0 / 100% 14rem;
}

.spine {
  --height: 12rem;
  width: 2.3rem;
  height: var(--height);
  margin: calc(13.2rem - var(--height)) 0 .8rem;
  padding: .7rem 0;
  border: 2px solid var(--ink);
  border-radius: .25rem .25rem 0 0;
  background: var(--binding);
  box-shadow: inset 0 .45rem #0002, inset 0 -.45rem #0002;
  color: var(--ink);
  font: 700 .85rem/1 var(--font-heading);
  white-space: normal;
  transition: translate .15s;
}

.spine:nth-child(3n) { --height: 11.2rem }
.spine:nth-child(4n + 2) { --height: 11.6rem; width: 2.6rem }
.spine span { writing-mode: vertical-rl; text-orientation: sideways }
.spine:hover { translate: 0 -.3rem }
.spine[aria-pressed=true] { translate: 0 -.7rem; background: var(--ink); color: var(--paper) }

.book {
  display: grid;
  grid-template-columns: 2fr 3fr;
  max-width: 56rem;
  min-height: 25rem;
  margin-inline: auto;
  padding: .6rem;
  border: 2px solid var(--ink);
  border-radius: .6rem;
  background: var(--binding);
  box-shadow: 0 .6rem 1.2rem #4a341455;
}

.cover {
  --portrait: 10rem;
  display: grid;
  place-items: center;
  gap: .5rem;
  margin: .8rem 1.4rem .8rem .8rem;
  padding: 1rem;
  border: 4px double;
}

.cover h3 { margin: 0; font: italic 700 2rem/1.1 var(--font-heading); text-wrap: balance }
.byline { margin: 0; font-weight: 700; letter-spacing: .14em; text-transform: uppercase }

.leaf {
  align-content: center;
  padding: 1.5rem 2.2rem;
  background: linear-gradient(90deg, #d9cda9, var(--paper) 1.6rem);
  font: 1.1rem/1.45 var(--font-heading);
  text-align: start;
}

.leaf p { margin: 0 0 .7rem }

.leaf p:first-child::first-letter {
  float: left;
  padding: .15rem .4rem 0 0;
  color: var(--red);
  font-size: 3.3rem;
  line-height: .85;
}

@media (max-width: 44rem) {
  .shelf { flex-wrap: nowrap; justify-content: start; overflow-x: auto }
  .spine { flex: none }
  .book { grid-template-columns: 1fr }
  .cover { --portrait: 6rem; margin: 0 0 .6rem }
  .leaf { padding: 1.1rem; background: var(--paper) }
}
