.leak { color: var(--carbon) }
.fatal { color: var(--red) }
