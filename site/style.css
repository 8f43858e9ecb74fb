@import "stet/look";

/* Ink on warm paper. A manual's own words are always set in a serif, to tell them from talk about them. */
@palette { color: #3d4a9e; gray: warm }

:root {
  --font-source: Charter, "Bitstream Charter", "Iowan Old Style", Georgia, "Noto Serif", serif;
  --paper: light-dark(#fdfbf5, #201e1b);
  --font-heading: var(--font-source);
}

.me { display: flex; align-items: center; gap: .5rem; color: inherit; text-decoration: none }
.short-form { max-width: 32rem }
dialog.roomy { width: 44rem }
footer > .first { margin-inline-end: auto }
.paste { min-height: 12rem; max-height: 50vh; font-family: var(--font-source) }

.lobby { max-width: 28rem; padding-top: 10vh }
.masthead { display: grid; gap: .25rem; text-align: center }
.wordmark { display: flex; justify-content: center; align-items: center; gap: .5rem; font: 700 2.25rem var(--font-source); color: var(--primary-text) }

.sign-in { width: 100%; max-width: 24rem; margin-inline: auto }
.signed-out { visibility: hidden }
.sign-in-again { width: 26rem; border: 0; background: none; box-shadow: none }
.sign-in-again[open] { display: grid; gap: 1rem }
.sign-in-again > .row { order: -1 }
.sign-in-again::backdrop { background: var(--background) }
fieldset[name=code] { display: contents }
