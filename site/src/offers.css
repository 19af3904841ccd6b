.offers { margin-block: 0 }
.offers > li { padding-inline: 0.75rem; column-gap: 1rem }
.name, .price { font-weight: 600 }
.name { margin-inline-end: 0.5rem }
.offers .what { flex: 1 1 9rem }
.offers .cost { flex: none; text-align: end; font-variant-numeric: tabular-nums }
.offers .action { flex: 0 0 6rem; margin-inline-start: auto; text-align: end }
.offers small { display: block; white-space: normal }

.suggested {
  border-radius: var(--radius);
  background: color-mix(in oklab, var(--primary) 7%, transparent);
}

.what .badge { background: var(--card) }
