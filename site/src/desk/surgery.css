.consult { min-height: 2.4rem; border: 1.5px solid var(--ink); background: #dff3f8; color: var(--ink) }
.consult:hover, .consult[aria-expanded=true] { background: #b9e6f3 }
.relief { color: var(--green) }
.surgery { display: grid; gap: .5rem }
