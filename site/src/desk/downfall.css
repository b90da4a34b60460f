.epitaph { padding-block: .8rem .3rem; text-align: center }
.epithet { margin: .1rem 0 .8rem; font: italic 700 1.65rem/1.15 var(--font-heading) }
dl { display: grid; grid-template-columns: repeat(3, 1fr); gap: .5rem; margin: 0 }
dl div { display: flex; flex-direction: column-reverse; justify-content: start }
dt { color: var(--faded-ink); font-size: .82rem }
dd { margin: 0; font: 700 2.4rem/1 var(--font-heading) }
