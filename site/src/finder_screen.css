.finder { display: grid; grid-template-columns: minmax(0, 1fr); gap: 2rem 2.5rem; align-items: start }
.pad { gap: 0.5rem }
h1 { font-size: 2.2rem }
h2 { outline: none; scroll-margin-top: 6rem }

@media (min-width: 55rem) { .finder { grid-template-columns: 24rem minmax(0, 1fr) } }
@media (min-width: 55rem) and (min-height: 42rem) { .asking { position: sticky; top: 5rem } }
