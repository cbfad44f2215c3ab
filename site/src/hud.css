.hud, .advice {
  position: fixed;
  inset-inline: 0;
  display: grid;
  padding: clamp(0.6rem, 2.5vmin, 1.5rem) clamp(0.9rem, 3vmin, 2rem);
  font-variant-numeric: tabular-nums;
  pointer-events: none;
  user-select: none;
}

.hud {
  top: 0;
  grid-template-columns: 1fr auto 1fr;
  align-items: center;
  gap: 0.5rem;
  background: linear-gradient(rgb(4 13 32 / 0.55), transparent);
}

.eaten {
  color: var(--faint-ink);
  white-space: nowrap;
}

.eaten b {
  font: 500 clamp(1.7rem, 5.5vmin, 2.6rem) / 1 var(--font-heading);
  color: var(--morsel);
}

.clock {
  display: flex;
  align-items: center;
  gap: 0.5rem;
  font-size: 1rem;
}

.clock progress {
  width: clamp(2.5rem, 16vw, 16rem);
  height: 4px;
}

.tools {
  display: flex;
  justify-self: end;
  pointer-events: auto;
}

.tools button {
  width: 2.6rem;
  height: 2.6rem;
  color: var(--ink);
}

.advice {
  bottom: 0;
  justify-items: center;
  gap: 0.5rem;
}

.pull {
  display: flex;
  align-items: center;
  gap: 0.75rem;
  padding: 0.35rem 1rem;
  border-radius: 99px;
  background: var(--glass);
}

.pull meter {
  width: 9rem;
}

.hint, .surge, .ride {
  margin: 0;
  padding: 0.4rem 1.1rem;
  border-radius: 1.2rem;
  background: var(--glass);
  font-size: 1rem;
  text-align: center;
  text-wrap: balance;
}

.surge {
  display: flex;
  align-items: center;
  gap: 0.5rem;
  background: #ffd28a;
  color: #2a1505;
  font-weight: 600;
}

.ride {
  color: var(--manta);
  font-weight: 600;
}

.ride.tiring {
  background: var(--manta);
  color: #04182c;
}

@media (max-width: 480px) {
  .clock > :global(svg):first-child {
    display: none;
  }
}
