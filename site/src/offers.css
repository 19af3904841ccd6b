.offers > li { padding-inline: 0.75rem; column-gap: 1rem }
.name, .price { font-weight: 600 }
.name { margin-inline-end: 0.5rem }
.offers .what { flex: 1 1 9rem }
.offers .cost { flex: none; text-align: end; font-variant-numeric: tabular-nums }
.offers .action { flex: 0 0 6rem; text-align: end }
small { display: block }

.suggested {
  border-radius: var(--radius);
  background: color-mix(in oklab, var(--primary) 7%, transparent);
}
