@import "stet/look";

/* The blue of the wheelchair symbol. The build works out the page's other colors from it. */
@palette { color: #1558b0; gray: cool }

/* A little roomier than usual, since it's used on a phone by someone who is kneeling in a van. */
:root { --spacing: 4.25px; --font-size: .9375rem }

.account-link {
  display: flex; align-items: center; gap: .5rem; color: inherit; text-decoration: none;
}
.form-card { max-width: 42rem }
.job-name { display: grid }
.job-name small { color: var(--muted-foreground) }

/* Signing in */
.sign-in { width: 100%; max-width: 24rem; margin-inline: auto }
.signed-out { visibility: hidden }
.sign-in-again { width: 26rem; border: 0; background: none; box-shadow: none }
.sign-in-again[open] { display: grid; gap: 1rem }
.sign-in-again > .row { order: -1 }
.sign-in-again::backdrop { background: var(--background) }
fieldset[name=code] { display: contents }

/* What someone typed keeps its line breaks. */
.typed { white-space: pre-wrap; overflow-wrap: anywhere }
.field { display: grid; gap: .375rem }
.field .field-error { flex-basis: 100%; padding-inline: .375rem }
.facts { display: flex; flex-wrap: wrap; gap: .25rem 1.25rem }
.facts span { display: inline-flex; align-items: center; gap: .375rem }
.job-notes { max-width: 46rem }

/* A list, with a narrower column beside it if there's room. */
.beside { display: grid; grid-template-columns: minmax(0, 1fr); gap: 1.5rem; align-items: start }
@media (min-width: 62rem) {
  .beside { grid-template-columns: minmax(0, 3fr) minmax(0, 2fr) }
  .beside.halves { grid-template-columns: repeat(2, minmax(0, 1fr)) }
}

/* Each stage has an ink for text, a wash to put behind that, and a solid color for shapes. */
[data-look=ready] { --ink: light-dark(#12488f, #a9cbff); --solid: #2f7be0 }
[data-look=redo] { --ink: light-dark(#a3200f, #ffb4a6); --solid: #dc4a30 }
[data-look=held] { --ink: light-dark(#4b5565, #b3bcc9); --solid: light-dark(#b6bfcc, #566070) }
[data-look=to_inspect] { --ink: light-dark(#744a00, #ffd27a); --solid: #eda211 }
[data-look=approved] { --ink: light-dark(#146135, #94dfb0); --solid: #27a05c }
[data-look=reported] { --ink: light-dark(#6b21a8, #dfbcff); --solid: #9a45dd }
[data-look] { --wash: color-mix(in srgb, var(--solid) 15%, var(--card)) }

/* Badges, chips and numbers */
.stage-badge, .step-chip {
  display: inline-flex; align-items: center; gap: .3rem; padding: .125rem .5rem;
  color: var(--ink); background: var(--wash); font-size: .8125rem;
}
.stage-badge { border-radius: 1rem; font-weight: 600; white-space: nowrap }
.step-chip { max-width: 100%; border-radius: .375rem }
.step-chip span { overflow: hidden; text-overflow: ellipsis; white-space: nowrap }
.stage-badge svg, .step-chip svg { flex: none; width: .875rem; height: .875rem }
.step-chips { display: flex; flex-wrap: wrap; align-items: center; gap: .25rem .375rem }
.step-number {
  display: grid; place-items: center; flex: none; width: 2rem; height: 2rem; border-radius: .5rem;
  color: var(--ink); background: var(--wash); box-shadow: inset 0 0 0 1.5px var(--solid);
  font-weight: 700; font-variant-numeric: tabular-nums;
}

/* Progress bars */
.job-progress { display: grid; gap: .5rem }
.progress-bar { display: flex; gap: 2px; height: .5rem; overflow: hidden; border-radius: 1rem }
.progress-bar span { background: var(--solid) }
.legend {
  display: flex; flex-wrap: wrap; gap: .125rem .875rem; margin: 0; padding: 0; list-style: none;
  font-size: .8125rem;
}
.legend li { margin: 0 }
.legend li::before {
  content: ""; display: inline-block; width: .625rem; height: .625rem; margin-inline-end: .375rem;
  border-radius: .2rem; background: var(--solid);
}

/* Lists of steps */
.steps {
  margin: 0; padding: 0; list-style: none; border: 1px solid var(--border);
  border-radius: var(--radius); background: var(--card);
}
.steps > li { margin: 0; padding: .875rem 1rem }
.steps > li + li { border-top: 1px solid var(--border) }
.step-row {
  display: grid; grid-template-columns: auto minmax(0, 1fr) auto; gap: .5rem .875rem;
  align-items: start; flex: 1; min-width: 0;
}
.plan-hint { margin-bottom: 1rem }
.plan .step-row { padding-block: .25rem }
.step-text {
  display: grid; grid-template-columns: minmax(0, 1fr); gap: .25rem; align-content: center;
  min-height: 2rem;
}
.step-text p { margin: 0; font-size: .875rem }
.step-title { color: inherit; font-weight: 600; text-decoration: none; overflow-wrap: anywhere }
.step-side { display: flex; align-items: center; gap: .375rem; min-height: 2rem }
.excerpt {
  display: -webkit-box; overflow: hidden; -webkit-box-orient: vertical; -webkit-line-clamp: 2;
}

/* A press anywhere on a row opens its step, unless it's on the row's own button. */
.steps > li { position: relative }
.steps > li:has(a.step-title):hover {
  background: color-mix(in srgb, var(--muted) 50%, transparent);
}
a.step-title::after { content: ""; position: absolute; inset: 0 }
.step-side :is(button, a) { position: relative }
@media (max-width: 36rem) {
  .steps .step-row { grid-template-columns: auto minmax(0, 1fr) }
  .steps .step-side { grid-column: 2; min-height: 0 }
}

.callout {
  display: grid; grid-template-columns: minmax(0, 1fr); gap: .375rem; padding: .5rem .75rem;
  border-inline-start: 3px solid var(--solid); border-radius: .25rem; background: var(--wash);
}
.callout strong { color: var(--ink) }
.callout.report { padding: .75rem }
.callout.report > :not(dialog) { margin: 0 }

/* Unsent text whose form isn't showing */
main > .draft { padding: .75rem 1rem; border: 1px solid var(--border); border-radius: .5rem }

/* A step's panel */
.step-panel { width: min(34rem, 100vw); max-width: none }
.step-panel[open] { display: flex; flex-direction: column; gap: 1.25rem }
.step-panel > :not(dialog) { flex: none; margin: 0 }
.step-panel > header { display: flex; flex-wrap: nowrap; align-items: start; gap: .75rem }
.step-panel hgroup { flex: 1; min-width: 0; overflow-wrap: anywhere }
.step-panel section { display: grid; grid-template-columns: minmax(0, 1fr); gap: .5rem }
.step-panel section :is(p, h3) { margin: 0 }
.step-panel h3 { font-size: .875rem; color: var(--muted-foreground) }
.step-form {
  display: grid; grid-template-columns: minmax(0, 1fr); gap: .75rem; padding: 1rem;
  border: 1px solid var(--border); border-radius: var(--radius); background: var(--background);
}
.step-form p { margin: 0 }
.remedies { display: grid; grid-template-columns: auto minmax(0, 1fr); gap: .5rem 1rem; align-items: center }
.remedies > :is(label, small) { margin: 0 }

/* Inspections, and My work */
.holding-up {
  display: grid; place-items: center; width: 4.25rem; margin: 0; padding: .375rem 0;
  border-radius: .5rem;
  color: var(--ink); background: var(--wash); line-height: 1.15;
}
.holding-up strong { font-size: 1.625rem; font-variant-numeric: tabular-nums }
.holding-up small { color: inherit; font-size: .6875rem }
.step-chips:empty { display: none }
.job-card { display: grid; gap: .75rem; overflow-wrap: anywhere }
.job-card h2 { font-size: 1rem }
.job-card > *, .job-card p { margin: 0 }
.job-card h2 a, .job-work h2 a { color: inherit; text-decoration-color: var(--border) }
.job-work .stack { --gap: .5rem }
.job-work h3, .job-work summary {
  margin: 0; font-weight: 600; font-size: .875rem; color: var(--muted-foreground);
}
.job-work details { border: 0 }

/* These lists' headings already give the stage. */
.waiting .step-side { display: none }
.waiting .step-row { grid-template-columns: auto minmax(0, 1fr) }

/* The record */
.row + .timeline { margin-top: 1rem }
.timeline { max-width: 46rem; margin-block: 0; padding: 0; list-style: none }
.timeline li {
  position: relative; display: flex; gap: .75rem; margin: 0; padding-bottom: .875rem;
  break-inside: avoid;
}
.timeline li:not(:last-child)::before {
  content: ""; position: absolute; inset: 1.75rem auto 0 calc(.875rem - 1px); width: 2px;
  background: var(--border);
}
.timeline p { margin: 0; overflow-wrap: anywhere }
.timeline .what { padding-top: .125rem }
.timeline li > div { flex: 1; min-width: 0 }
.timeline .photos { margin-block: .25rem }
.timeline .note { font-style: italic }
.timeline-icon {
  display: grid; place-items: center; flex: none; width: 1.75rem; height: 1.75rem;
  border-radius: 50%; color: var(--ink); background: var(--wash);
}
@media print {
  .screen-only, .draft, [role=tablist] { display: none }
}

/* Photos */
.photos {
  display: grid; grid-template-columns: repeat(auto-fill, minmax(6.25rem, 1fr)); gap: .5rem;
}
.photos > button {
  position: relative; height: auto; aspect-ratio: 4 / 3; padding: 0; overflow: hidden;
  border-radius: .5rem;
}
.photos img { position: absolute; inset: 0; width: 100%; height: 100%; object-fit: cover }
.photos > .plain { background: var(--muted) }
.photos img:not([src]) { opacity: 0 }
.photos .earlier {
  position: absolute; inset: auto 0 0; color: #fff; background: #a3200f; font-size: .75rem;
  text-align: center;
}
.photos .add-photo {
  flex-direction: column; gap: .25rem; border: 1.5px dashed var(--input); background: none;
  font-size: .8125rem;
}
.uploads:empty { display: none }
.photo-viewer { margin: auto; width: min(64rem, 100vw - 1rem); max-width: none }
.photo-frame { height: min(70dvh, 90vw); margin-bottom: .75rem }

/* The tables of people and of jobs */
.person { display: inline-flex; align-items: center; gap: .5rem }
.in-table { min-width: 8rem; gap: .125rem }
.in-table small { color: var(--muted-foreground) }
