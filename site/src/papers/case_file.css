p, .threats { margin: 0 }
.threats { padding: 0; list-style: none }
.threats li { margin: .35rem 0 0; padding-top: .35rem; border-top: 1px solid #ffffff30 }
