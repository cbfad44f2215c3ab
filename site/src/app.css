.title {
  position: fixed;
  inset: 0;
  display: grid;
  grid-template-columns: minmax(0, 27rem);
  align-content: safe center;
  gap: clamp(0.6rem, 3vh, 1.6rem);
  padding: 1rem clamp(1.25rem, 6vw, 6rem);
  overflow-y: auto;
  background: linear-gradient(90deg, rgb(4 13 32 / 0.92) 18rem, rgb(4 13 32 / 0) 46rem);
}

.title > :not(.how) {
  margin: 0;
}

.title h1 {
  font-size: clamp(2.2rem, 9.5vmin, 4.4rem);
  line-height: 1;
}

.title em {
  display: block;
  color: var(--coral);
}

.lead {
  font-size: 1.15rem;
  color: var(--faint-ink);
}

.title button {
  justify-self: start;
  height: 3.1rem;
  padding-inline: 2rem;
  font-size: 1.1rem;
}

.how {
  display: grid;
  gap: clamp(0.4rem, 1.8vh, 1rem);
  margin: 0 0 0.6rem;
  padding: 0;
}

.how li {
  display: grid;
  grid-template-columns: auto 1fr;
  gap: 0.9rem;
  margin: 0;
  font-size: 1rem;
  color: var(--faint-ink);
}

.how b {
  color: var(--ink);
}

.how :global(svg) {
  width: 1.4rem;
  height: 1.4rem;
  color: var(--coral);
}

@media (orientation: portrait) {
  .title {
    align-content: safe end;
    justify-content: center;
    gap: 0.9rem;
    padding-bottom: 2rem;
    background: linear-gradient(0deg, #040d20 40%, rgb(4 13 32 / 0) 60%);
  }

  .title em {
    display: inline;
  }

  .title .how li {
    font-size: 0.9rem;
  }

  .title button {
    justify-self: stretch;
  }
}

@media (max-height: 480px) {
  .title em {
    display: inline;
  }

  .title {
    grid-template-columns: minmax(0, 22rem);
    padding-inline: 1.5rem;
  }

  .how li {
    font-size: 0.9rem;
  }

  .lead {
    display: none;
  }
}
