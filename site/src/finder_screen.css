.finder { display: grid; grid-template-columns: minmax(0, 1fr); gap: 2rem 2.5rem; align-items: start }
.pad { gap: 0.5rem }
h1 { font-size: 2.2rem }
h2 { outline: none; scroll-margin-top: 6rem }

@media (min-width: 55rem) { .finder { grid-template-columns: 24rem minmax(0, 1fr) } }
@media (min-width: 55rem) and (min-height: 42rem) { .asking { position: sticky; top: 5rem } }

/* A phone has to show the buttons and the best result's title together, so the choice of instrument
   and level comes after that result. */
@media (max-width: 40rem) {
  .finder {
    gap: 0.75rem;
    align-content: start;

    /* If the page shrank with its results, it would scroll back and move the buttons. */
    min-height: calc(100lvh + 18rem);
  }

  .asking, .results { display: contents }
  .picker { order: 1 }
  .results > :global(:nth-child(n + 3)) { order: 2 }
  .pad { gap: 0.25rem; padding: 0.75rem }
  h1 { font-size: 1.5rem }
}
