.match { gap: 0.6rem }

/* Where there isn't room for both, the badge and Listen go below the title. */
.heading { display: flex; align-items: center; gap: 0.5rem; flex: 1 1 auto; min-width: min(100%, 18rem) }

hgroup { gap: 0; flex: 1; min-width: 0; overflow-wrap: anywhere }
h3 { font-family: var(--font-heading); font-size: 1.35rem }
h3 a { color: inherit; text-decoration: none }
h3 a:hover { text-decoration: underline }
.match p { margin-block: 0 }
.theme-label { font-weight: 600; overflow-wrap: anywhere }
.slips { color: var(--slipped) }
.more { width: fit-content }

.rank {
  min-width: 1.5rem;
  color: var(--primary-text);
  font: italic 2rem / 1 var(--font-heading);
}
