[data-outcome] { color: var(--red) }
[data-outcome=Triumph] { color: var(--green) }
