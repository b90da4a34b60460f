.standing { display: flex; gap: 1.1rem; width: min(var(--desk-width), 100%); margin: 0 }
.majesty { flex: 1 }

dt {
  color: #b5d8e0;
  font-size: .68rem;
  font-weight: 700;
  letter-spacing: .08em;
  text-transform: uppercase;
  white-space: nowrap;
}

dd {
  display: flex;
  align-items: center;
  gap: .5rem;
  margin: 0;
  font: 700 1.25rem/1.1 var(--font-heading);
  white-space: nowrap;
}

.gauge { flex: 1; height: .7rem; overflow: hidden; border-radius: 1rem; background: #04182488 }
.gauge span { display: block; height: 100%; background: var(--gold); transition: width .8s }
