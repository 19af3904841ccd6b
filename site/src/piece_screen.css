.theme { gap: 0.6rem }
.theme h2 { flex: 1 1 auto; overflow-wrap: anywhere }
