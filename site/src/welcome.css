.welcome {
  display: grid; grid-template-columns: repeat(auto-fit, minmax(min(20rem, 100%), 1fr)); gap: 2rem 4rem;
  place-content: center; align-items: center; max-width: 64rem; min-height: 100dvh; margin-inline: auto; padding: 1.5rem;
}
h1 { display: flex; align-items: center; gap: .625rem; margin: 0; font-size: clamp(1.5rem, 4vw, 2rem) }
h1 :global(svg) { color: var(--primary-text) }
h1 + p { margin: 0; color: var(--muted-foreground); font-size: 1.125rem }

.strata, .strata > div { display: grid; gap: .375rem }
.strata > div { grid-template-columns: 1fr 1fr }
.strata p {
  display: flex; flex-wrap: wrap; justify-content: space-between; gap: 0 .5rem; max-width: none; margin: 0; padding: .75rem;
  border: 1.5px solid var(--solid); border-radius: .5rem; color: var(--ink); background: var(--wash); font-size: .875rem;
}
.strata p[data-look=held] { border-style: dashed }
.strata span { display: inline-flex; align-items: center; gap: .25rem }
@media (max-width: 48rem) {
  .strata { display: none }
}
