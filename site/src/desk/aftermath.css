.account { margin: 0 }
.converts { display: grid; gap: .5rem; padding: .6rem; border-radius: .5rem; background: #f6c44540 }

.warned {
  flex-direction: column;
  gap: .1rem;
  height: auto;
  padding-block: .5rem;
  border-color: var(--red);
  background: var(--red);
  color: white;
  white-space: normal;
}

.warned small { color: inherit; font: 700 .82rem/1.3 var(--font-sans) }
