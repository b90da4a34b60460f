.leak { color: var(--carbon) }
.fatal { color: var(--red) }
.way-out { margin: 0; color: var(--green); font-size: .9rem; font-weight: 700; line-height: 1.3 }
