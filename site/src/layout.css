/* If the header is short of room, only the person's name gives way. */
.brand { flex: none; white-space: nowrap }
.account, .account > div, .account > div > :global(button) { min-width: 0; max-width: 100% }
.account > div { display: flex }
.name { max-width: 14rem; overflow: hidden; text-overflow: ellipsis }

/* On a tablet the links are along the top, and a seller's four fit only without their icons. */
@media (48rem < width <= 58rem) {
  .name, nav :global(svg) { display: none }
  nav a { padding-inline: 0.5rem }
}

@media (width > 48rem) { nav { flex: none } }
