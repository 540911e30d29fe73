@import "stet/look";

/* The blue of an engineering drawing. The build works out the page's other colors from it. */
@palette { color: #1d5c9e; gray: cool }

/* The frame */
.me { display: flex; align-items: center; gap: .5rem; color: inherit; text-decoration: none }
.cards { display: grid; gap: 1rem; grid-template-columns: repeat(auto-fill, minmax(min(18rem, 100%), 1fr)); padding: 0; list-style: none }

.narrow-card { max-width: 28rem }

/* Signing in */
.sign-in { width: 100%; max-width: 24rem; margin-inline: auto }
.signed-out { visibility: hidden }
.sign-in-again { width: 26rem; border: 0; background: none; box-shadow: none }
.sign-in-again[open] { display: grid; gap: 1rem }
.sign-in-again > .row { order: -1 }
.sign-in-again::backdrop { background: var(--background) }
fieldset[name=code] { display: contents }
