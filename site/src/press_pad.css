.shape {
  width: 100%;
  max-height: 9rem;
  border-radius: var(--radius);
  background: color-mix(in oklab, var(--primary) 6%, transparent);
  color: var(--primary-text);
}

.shape line { stroke: currentColor; stroke-width: 2; opacity: 0.45 }
.shape circle { fill: currentColor }
.shape circle:last-child { stroke: currentColor; stroke-width: 10; stroke-opacity: 0.2 }

/* It has room for two lines, so that the buttons don't move under a finger. */
.prompt { display: grid; place-items: center; min-height: 2lh; text-align: center }

.steps { display: grid; grid-template-columns: repeat(3, 1fr); gap: 0.6rem }

.steps button {
  flex-direction: column;
  height: 5.5rem;
  font-size: 1.1rem;
  touch-action: manipulation;
}

.steps button:active { translate: 0 2px }
.steps :global(svg) { width: 1.9rem; height: 1.9rem }
.keys { display: flex; align-items: center; gap: 0.25rem }

@media (max-width: 55rem) { .keys { display: none } }

@media (max-width: 40rem) {
  .shape { height: 4.5rem }
  .steps button { gap: 0; height: 4rem }
}
