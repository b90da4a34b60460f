.desk {
  position: relative;
  display: flex;
  flex-direction: column;
  gap: .7rem;
  padding: 1.1rem 1.25rem 1.25rem;
  border: 2px solid var(--ink);
  border-radius: .8rem;
  background: var(--paper);
  box-shadow: 0 .6rem 1.6rem #04182466;
}

@media (max-width: 30rem) {
  .desk { padding-inline: .7rem }
}
