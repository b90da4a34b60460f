.account { margin: 0 }
.converts { display: grid; gap: .5rem; padding: .6rem; border-radius: .5rem; background: #f6c44540 }
