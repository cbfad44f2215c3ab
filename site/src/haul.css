.portrait {
  display: grid;
  justify-items: center;
  margin: 0;
}

.portrait canvas {
  width: min(100%, max(26rem, min(100vh - 21rem, 38rem)));
  height: auto;
}

.portrait figcaption {
  margin: 0;
  font-size: 0.9rem;
  color: var(--faint-ink);
  text-align: center;
}

.arms {
  display: grid;
  gap: 0.3rem;
  max-width: 28rem;
  margin: 0;
  padding: 0;
}

.arms li {
  display: grid;
  grid-template-columns: 3.4rem 1fr 2.4rem;
  align-items: center;
  margin: 0;
  color: var(--faint-ink);
}

.arms b {
  color: var(--ink);
  text-align: right;
}

.bar {
  height: 0.5rem;
  border-radius: 1rem;
  background: linear-gradient(90deg, #46b0a8, var(--morsel));
}

.ledger header {
  display: flex;
  align-items: center;
  justify-content: space-between;
}
