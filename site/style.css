@import "stet/look";

/* The red earth of the Kunene, with gold for whatever is prized. */
@palette { color: #a8481c; gray: warm }

/* The text is a little larger than usual, for phones that are read in the sun. */
:root {
  --font-size: 16px;
  --font-heading: "Iowan Old Style", "Palatino Linotype", "Noto Serif", Georgia, serif;
  --gold: light-dark(#f7e3a8, #4a3a0e);
  --gold-text: light-dark(#634500, #f5d77d);
}

/* The frame */
.account { color: inherit; text-decoration: none }
.refusal { max-width: 36rem; margin-inline: auto; padding: 4rem 1rem }
h1 .badge { font-family: var(--font-sans); letter-spacing: normal; vertical-align: middle }

/* Signing in */
.sign-in { width: 100%; max-width: 24rem; margin-inline: auto }
.signed-out { visibility: hidden }
.sign-in-again { width: 26rem; border: 0; background: none; box-shadow: none }
.sign-in-again[open] { display: grid; gap: 1rem }
.sign-in-again > .row { order: -1 }
.sign-in-again::backdrop { background: var(--background) }
fieldset[name=code] { display: contents }

/* Parts that several screens use */
.cards { display: grid; grid-template-columns: repeat(auto-fill, minmax(min(20rem, 100%), 1fr)); gap: 1rem }
.legend { display: flex; flex-wrap: wrap; gap: 0.25rem 1.25rem; color: var(--muted-foreground); font-size: 0.85em }
.legend > span { display: flex; align-items: center; gap: 0.4rem }

/* Long names are common here, so a table's cells wrap where they would be cut off. */
main td { white-space: normal; overflow-wrap: anywhere }
.record td { font-weight: 400 }

/* This table is in a narrow place, so its columns share what room there is, and its headings wrap. */
.outcomes table { table-layout: auto; min-width: 0 }
.outcomes :is(th, td):not(:last-child) { padding-inline-end: 0 }
.outcomes td + td { overflow-wrap: normal }
.outcomes th button { height: auto; text-align: inherit }
.outcomes th span { white-space: normal }

label input[role=combobox], label > :has(input[role=combobox]) { width: 100% }

/* A section that has a narrower one beside it, if there's room. */
.with-aside { display: grid; grid-template-columns: minmax(0, 1fr); gap: 2rem; align-items: start }

@media (width >= 70rem) {
  .with-aside { grid-template-columns: minmax(0, 1fr) 23.5rem }
}

/* Whatever takes the focus is scrolled clear of a harvest's Offer button. */
main:has(.offer) :is(input, button) { scroll-margin-bottom: 4rem }

@media print {
  .print, .buttons { display: none }
  .cards { grid-template-columns: 1fr 1fr }
}
