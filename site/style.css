@import "stet/look";

/* Ink on warm paper. A manual's own words are always set in a serif, to tell them from talk about them. */
@palette { color: #3d4a9e; gray: warm }

:root {
  --font-source: Charter, "Bitstream Charter", "Iowan Old Style", Georgia, "Noto Serif", serif;
  --paper: light-dark(#fffffe, #201e1b);
  --highlighter: light-dark(#fdeaa1, #57470f);
  --font-heading: var(--font-source);
}

.source { font-family: var(--font-source); overflow-wrap: anywhere }

/* A phrase and its thread have the same color. */
.tone-waiting { --pen: light-dark(#d9a400, #d4ac2b) }
.tone-urgent { --pen: light-dark(#4a5bd0, #93a0f5); --highlighter: light-dark(#d9defc, #333b78) }
.tone-reopened { --pen: light-dark(#c8372d, #f2958f); --highlighter: light-dark(#fcdcd8, #612722) }
.tone-settled { --pen: light-dark(#4a9d6b, #58b07c); --highlighter: light-dark(#dcf0e1, #21402d) }
mark { padding: .1em 0; border-radius: 2px; background: var(--highlighter); box-shadow: 0 2px 0 var(--pen, transparent); color: var(--foreground) }

.differences { padding: .3rem .5rem; border: 1px dashed var(--border); border-radius: 4px; background: var(--paper); font-size: .9375rem }

/* An underline would turn < into ≤ and + into ±, and a solid stroke would hide a minus sign. */
.differences :is(del, ins) { padding-inline: .15em; border-radius: 2px; background: color-mix(in srgb, currentColor 12%, transparent) }
.differences del { color: light-dark(#b3261e, #f2958f); text-decoration-color: color-mix(in srgb, currentColor 35%, transparent) }
.differences ins { color: light-dark(#17693a, #7fd6a1); font-weight: 700; text-decoration: none }
.differences del.uncounted { color: var(--muted-foreground) }
.differences ins.uncounted { color: inherit }

/* What a translator reads before they sign again: the changed sentences, and the answers to check again. */
.review-list { max-height: 60vh; margin: 0; padding: 0; overflow-y: auto; list-style: none }
.review-list > li { display: grid; gap: .35rem .5rem; margin: 0; padding-block: .65rem; border-top: 1px solid var(--border) }
.review-list .row { --gap: .5rem }
.review-list p { margin: 0 }

.me { display: flex; align-items: center; gap: .5rem; color: inherit; text-decoration: none }
.wraps { white-space: normal }
:is(.entry, .card-row, .post, .manual-card, .masthead) :is(p, h2, h3) { margin: 0 }
.short-form { max-width: 32rem }
dialog.roomy { width: 44rem }
footer > .first { margin-inline-end: auto }
.paste { min-height: 12rem; max-height: 50vh; font-family: var(--font-source) }

.lobby { max-width: 28rem; padding-top: 10vh }
.masthead { display: grid; gap: .25rem; text-align: center }
.wordmark { display: flex; justify-content: center; align-items: center; gap: .5rem; font: 700 2.25rem var(--font-source); color: var(--primary-text) }

.sign-in { width: 100%; max-width: 24rem; margin-inline: auto }
.signed-out { visibility: hidden }
.sign-in-again { width: 26rem; border: 0; background: none; box-shadow: none }
.sign-in-again[open] { display: grid; gap: 1rem }
.sign-in-again > .row { order: -1 }
.sign-in-again::backdrop { background: var(--background) }
fieldset[name=code] { display: contents }

/* The columns' widths don't depend on what's in them, so one long text can't crowd out the rest. */
.board-table table { table-layout: fixed }
.board-table td { white-space: normal; overflow-wrap: anywhere }

/* Where the table's rows become cards, each translator takes two lines, so that twenty can be scanned. */
@media (max-width: 48rem) {
  .team-table tr:has(.language) { position: relative; display: flex; flex-flow: row wrap; align-items: baseline; gap: .1rem .6rem; padding-block: .55rem; padding-inline: 0 2.25rem }
  .team-table tr:has(.language)::before { content: ""; flex-basis: 100%; order: 1 }
  .team-table tr:has(.language) td { display: block; flex: 0 1 auto; align-self: baseline; width: auto; max-width: 100%; min-height: 0; margin: 0; padding: 0; white-space: normal; overflow-wrap: anywhere }
  .team-table tr:has(.language) td::before,
  .team-table tr:has(.language) .avatar,
  .team-table tr:has(.language) td:has(.reopened-count.none) { display: none }
  .team-table tr:has(.language) td:has(.sign-off-status) { order: 2 }
  .team-table tr:has(.language) td:has(.applied-count, .reopened-count) { order: 3 }
  .team-table tr:has(.language) td:has(button) { position: absolute; inset-block-start: .6rem; inset-inline-end: 0 }
  .team-table .reopened-count { color: light-dark(#b3261e, #f2958f) }
  .team-table .translator { color: var(--muted-foreground) }
  .team-table .applied-count::after { content: " applied" }
  .team-table .reopened-count::after { content: " reopened" }
}
