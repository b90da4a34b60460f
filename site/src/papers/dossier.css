.subject { --portrait: 5.5rem; display: flex; align-items: center; gap: 1rem; padding-right: 1rem }

.schooling {
  display: grid;
  grid-template-columns: repeat(3, 1fr);
  gap: .4rem;
  padding: 0;
  list-style: none;
}

.schooling li {
  display: grid;
  justify-items: center;
  align-content: space-between;
  margin: 0;
  padding: .5rem .3rem;
  border: 1.5px dashed var(--rule);
  border-radius: .5rem;
  font-size: .85rem;
  text-align: center;
}

.schooling .adopted { border: 1.5px solid var(--ink); background: #f6c44566 }

.memories { margin: 0; padding: 0; list-style: none }

.memories li {
  display: flex;
  justify-content: space-between;
  align-items: center;
  gap: .75rem;
  margin: 0;
  padding-block: .3rem;
  border-top: 1px solid var(--rule);
}
