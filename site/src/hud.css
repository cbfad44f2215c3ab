.hud, .labels {
  position: fixed;
  inset-inline: 0;
  display: grid;
  padding: clamp(0.6rem, 2.5vmin, 1.5rem) clamp(0.9rem, 3vmin, 2rem);
  font-variant-numeric: tabular-nums;
  pointer-events: none;
  user-select: none;
}

.hud {
  top: 0;
  grid-template-columns: 1fr auto 1fr;
  align-items: center;
  gap: 0.5rem;
  background: linear-gradient(rgb(4 13 32 / 0.55), transparent);
}

.eaten {
  color: var(--faint-ink);
  white-space: nowrap;
}

.eaten b {
  font: 500 clamp(1.7rem, 5.5vmin, 2.6rem) / 1 var(--font-heading);
  color: var(--morsel);
}

.clock {
  display: flex;
  align-items: center;
  gap: 0.5rem;
  font-size: 1rem;
}

.clock progress {
  width: clamp(2.5rem, 16vw, 16rem);
  height: 4px;
}

.tools {
  display: flex;
  justify-self: end;
  pointer-events: auto;
}

.tools button {
  width: 2.6rem;
  height: 2.6rem;
  color: var(--ink);
  /* The browser would otherwise take this finger and the steering one for a pinch. */
  touch-action: none;
}

/* A touch has to end on the button, since the icon that it began on may have been replaced. */
.tools :global(svg) {
  pointer-events: none;
}

/* Each label has a place of its own, so none moves when another comes or goes. The camera keeps the
   star above all of this box, whichever of them are on show. */
.labels {
  --hint-lines: 3;
  --hint-row: minmax(calc(var(--hint-lines) * 1.45em + 0.8rem), auto);
  --row: minmax(calc(1.45em + 0.8rem), auto);
  bottom: 0;
  grid-template: "surge" var(--row) "ride" var(--row) "pull" var(--row) "hint" var(--hint-row);
  justify-items: center;
  align-items: center;
  gap: 0.4rem;
  font-size: 1rem;
}

.pull {
  grid-area: pull;
  max-width: 100%;
  white-space: nowrap;
  display: flex;
  align-items: center;
  gap: 0.75rem;
  padding: 0.35rem 1rem;
  border-radius: 99px;
  background: var(--glass);
}

.pull meter {
  width: 9rem;
  min-width: 0;
}

.hint, .surge, .ride {
  margin: 0;
  padding: 0.4rem 1.1rem;
  border-radius: 1.2rem;
  background: var(--glass);
  font-size: inherit;
  text-align: center;
  text-wrap: balance;
}

.hint {
  grid-area: hint;
  align-self: start;
}

.surge {
  grid-area: surge;
  display: flex;
  align-items: center;
  gap: 0.5rem;
  background: #ffd28a;
  color: #2a1505;
  font-weight: 600;
}

.ride {
  grid-area: ride;
  color: var(--manta);
  font-weight: 600;
}

.ride.tiring {
  background: var(--manta);
  color: #04182c;
}

@media (min-width: 35rem) {
  .labels {
    --hint-lines: 2;
    grid-template:
      "surge pull ride" var(--row)
      "hint hint hint" var(--hint-row)
      / minmax(7em, 1fr) minmax(0, 17.5rem) minmax(15em, 1fr);
  }

  .surge {
    justify-self: end;
  }

  .ride {
    justify-self: start;
    width: 15em;
    padding-inline: 0.4rem;
  }
}

@media (min-width: 56rem) {
  .labels {
    --hint-lines: 1;
  }
}

@media (max-height: 480px) {
  .labels {
    font-size: 0.9rem;
  }
}

@media (max-width: 480px) {
  .clock > :global(svg):first-child {
    display: none;
  }
}
