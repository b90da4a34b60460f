.lesson {
  display: flex;
  gap: .7rem;
  padding: .5rem .7rem;
  border-radius: .5rem;
  background: #f6c44540;
}

.treatments { margin: .3rem 0 0; padding-inline-start: 1.2rem }

.key {
  display: flex;
  justify-content: space-around;
  gap: .4rem;
  margin: 0;
  padding: .35rem .5rem;
  border-radius: .5rem;
  background: #0b2f40;
  color: var(--paper);
  font-size: .78rem;
  line-height: 1.15;
  list-style: none;
}

.key li { display: flex; align-items: center; gap: .4rem; margin: 0 }
