.leak { color: var(--carbon) }
.ominous { color: #8a4500 }
.way-out { margin: 0; color: var(--green); font-size: .9rem; font-weight: 700; line-height: 1.3 }
