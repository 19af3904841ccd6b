.title { color: inherit; font: 600 1.25rem var(--font-heading); text-decoration: none }
.title:hover { text-decoration: underline }
li { column-gap: 1.25rem }
li .what { flex: 1 1 18rem }
li .progress { flex: 0 0 10rem }
li small { display: block; white-space: normal }
.price { min-width: 3.5rem; text-align: end }
.total { padding-top: 0.9rem; border-top: 1px solid var(--border); text-align: end; max-width: none }

@media (max-width: 40rem) { li { column-gap: 0.6rem } li .progress { flex: 1 0 8rem } }
