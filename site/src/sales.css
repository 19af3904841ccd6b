/* It stays in view, since the table of stock is usually far down its screen. */
.uncounted {
  --gap: 0.5rem;
  position: sticky;
  top: 4rem;
  z-index: 5;
  max-height: 35dvh;
  overflow-y: auto;
  background: var(--background);
}

.alert { flex-wrap: nowrap }
p { flex: 1; max-width: none; overflow-wrap: anywhere }
