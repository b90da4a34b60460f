.drawer { display: flex; gap: .4rem }
.drawer button { flex: auto; border: 1px solid #ffffff40; background: #0b2f40; color: var(--paper) }
.drawer button:hover { background: #17506a }
