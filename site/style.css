@import "stet/look";

/* Claret ink on warm paper, like the cover of an old edition. */
@palette { color: #8c2340; gray: warm }

:root {
  --font-heading: "Iowan Old Style", "Palatino Linotype", Palatino, Georgia, "Liberation Serif", serif;
  --font-size: 15px;
  --background: light-dark(#fbf7f0, #191514);
  --matched: light-dark(#17694f, #6fd3ae);
  --slipped: light-dark(#c2570c, #f9a857);
}

.field-pair { display: grid; grid-template-columns: 1fr 1fr; gap: 1rem; align-items: start }
.field-pair > small { grid-column: 1 / -1; margin-top: -0.5rem }
.edition-dialog { width: 36rem }
.short-form { max-width: 28rem }

.sign-in { width: 100%; max-width: 24rem; margin-inline: auto }
.sign-in-dialog { width: 24rem; padding: 0; border: 0 }
.signed-out { visibility: hidden }
.sign-in-again { width: 26rem; border: 0; background: none; box-shadow: none }
.sign-in-again[open] { display: grid; gap: 1rem }
.sign-in-again > .row { order: -1 }
.sign-in-again::backdrop { background: var(--background) }
fieldset[name=code] { display: contents }
