.dawn {
  position: fixed;
  inset: 0;
  display: grid;
  grid-template-columns: minmax(0, 82rem);
  place-content: safe center;
  padding: clamp(0.75rem, 2vw, 2rem);
  overflow-y: auto;
  /* On a phone, a late downward drag would otherwise reload the page. */
  overscroll-behavior: contain;
  outline: none;
  background: linear-gradient(rgb(58 56 96 / 0.94), rgb(16 44 78 / 0.96) 40%, rgb(8 26 54 / 0.98));
  animation: rise 0.9s ease-out;
}

@keyframes rise {
  from { opacity: 0 }
}

.sheet {
  display: grid;
  grid-template-columns: repeat(2, minmax(0, 1fr));
  gap: 0 2rem;
}

.chart {
  grid-column: 1 / -1;
  margin: 0;
}

.frame {
  position: relative;
  aspect-ratio: 1200 / 220;
  background: #0a1c3a;
  overflow: hidden;
  border-radius: var(--radius);
}

/* The zoom buttons move up into the sky, where they hide none of the trail. */
.frame :global(div:has(> button)) {
  inset: 0.3rem 0.3rem auto auto;
  scale: 0.8;
  transform-origin: top right;
}

.trail {
  display: block;
  width: 100%;
  height: auto;
}

.chart figcaption {
  display: flex;
  flex-wrap: wrap;
  justify-content: end;
  gap: 0.2rem 1.1rem;
  margin-top: 0.4rem;
  color: var(--faint-ink);
}

.chart small {
  margin-right: auto;
  font-size: inherit;
}

.chart span::before {
  content: "";
  display: inline-block;
  width: 1.1rem;
  height: 2px;
  margin-right: 0.4rem;
  vertical-align: middle;
}

.chart .drifting::before { background: #fffae2 }
.chart .swinging::before { background: #ffc440 }
.chart .riding::before { background: #28dcff }

.chart .landing::before {
  width: 10px;
  height: 10px;
  border: 2px solid #ffc440;
  border-radius: 50%;
}

.chart .torn::before {
  width: 6px;
  height: 6px;
  border-radius: 50%;
  background: #ff3c4c;
}

.summary {
  display: grid;
  align-content: center;
  gap: 1.1rem;
}

.summary > * {
  margin: 0;
}

.summary h1 {
  margin: 0.2rem 0;
  font-size: clamp(2.2rem, 4.6vw, 3.6rem);
  line-height: 1.05;
}

.summary hgroup p {
  font-size: 1.05rem;
  color: var(--faint-ink);
}

.summary button:not(.link) {
  height: 2.8rem;
  padding-inline: 1.3rem;
  font-size: 1rem;
}

.extras {
  --gap: 1.5rem;
}

.figures {
  display: flex;
  flex-wrap: wrap;
  gap: 0.6rem 2.2rem;
}

.figures dt {
  color: var(--faint-ink);
}

.figures dd {
  margin: 0;
  font: 1.7rem / 1.2 var(--font-heading);
}

@media (max-width: 699px) {
  .sheet {
    grid-template-columns: minmax(0, 1fr);
    gap: 1.25rem;
  }

  .summary {
    order: -1;
  }

  .figures {
    display: grid;
    grid-template-columns: repeat(3, auto);
    column-gap: 1rem;
  }

  .frame {
    aspect-ratio: 1200 / 550;
  }

  .chart figcaption {
    justify-content: center;
  }

  .chart small {
    width: 100%;
    text-align: center;
  }
}
