.odds { display: inline-block; width: 6.5rem; height: .65rem; margin-inline-end: .5rem }
.odds circle { fill: #c9d8c4 }
.odds .bad { fill: var(--red) }
.footnote { margin: 0; color: var(--faded-ink); font-size: .82rem; line-height: 1.3 }
