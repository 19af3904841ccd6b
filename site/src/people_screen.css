.ended { --gap: 0.5rem; overflow-wrap: anywhere }
