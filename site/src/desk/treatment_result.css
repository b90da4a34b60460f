.xray {
  padding: .6rem .9rem .7rem;
  border: 3px solid #9db4c2;
  border-radius: .5rem;
  background: radial-gradient(#1d4f73, #0a1c2c);
  color: #dff3ff;
  text-align: center;
}

.xray p {
  margin: 0 0 .2rem;
  color: #8fe6b8;
  font-size: .75rem;
  font-weight: 700;
  letter-spacing: .12em;
  text-transform: uppercase;
}

.xray.decayed p { color: #ffa9b4 }
.xray h3 { margin: 0; color: inherit; font: 700 1.45rem/1.1 var(--font-heading); text-wrap: balance }
