@import "stet/look";

/* The blue of the wheelchair symbol. The build works out the page's other colors from it. */
@palette { color: #1558b0; gray: cool }

/* A little roomier than usual, since it's used on a phone by someone who is kneeling in a van. */
:root { --spacing: 4.25px }

.account-link { display: flex; align-items: center; gap: .5rem; color: inherit; text-decoration: none }
.form-card { max-width: 42rem }
.job-name { display: grid }
.job-name small { color: var(--muted-foreground) }

.sign-in { width: 100%; max-width: 24rem; margin-inline: auto }
.signed-out { visibility: hidden }
.sign-in-again { width: 26rem; border: 0; background: none; box-shadow: none }
.sign-in-again[open] { display: grid; gap: 1rem }
.sign-in-again > .row { order: -1 }
.sign-in-again::backdrop { background: var(--background) }
fieldset[name=code] { display: contents }
