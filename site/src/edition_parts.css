.level { display: inline-flex; align-items: baseline; gap: 0.35em; white-space: nowrap }
rect { fill: var(--border) }
.filled { fill: var(--primary-text) }
