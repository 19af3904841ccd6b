small { display: block; color: var(--muted-foreground); font-weight: normal }
.stats { grid-template-columns: repeat(3, 1fr) }
.free-text { min-width: 8rem; overflow-wrap: anywhere }
.buttons { display: flex; justify-content: end; gap: 0.4rem }

@media (max-width: 60rem) { .buttons { flex-wrap: wrap; justify-content: start } }
