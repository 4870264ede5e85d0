.layers {
  display: grid; grid-template-columns: minmax(0, 1fr); margin: 0; overflow: hidden;
  border: 1px solid var(--border); border-radius: var(--radius); background: var(--card);
}
@media screen and (min-width: 62rem) and (min-height: 44rem) {
  .layers { position: sticky; top: 4.5rem }
}
figcaption { display: flex; flex-wrap: wrap; gap: 0 .75rem; padding: .875rem 1rem; color: inherit }

.layers-scroller { overflow-x: auto; padding: .25rem .5rem .5rem }
.layers-drawing { position: relative; margin-inline: auto }
.layers-drawing > svg { position: absolute; inset: 0; width: 100%; height: 100% }
path { fill: none; stroke: var(--solid); stroke-width: 2.5px; vector-effect: non-scaling-stroke }

.tile { position: absolute; padding-inline: .1875rem }
.tile a {
  display: flex; flex-direction: column; height: 100%; padding: .25rem .375rem; overflow: hidden;
  border: 1.5px solid var(--solid); border-radius: .375rem; color: var(--ink); background: var(--wash);
  font-size: .75rem; line-height: 1.2; text-decoration: none;
}
.tile a[data-look=held] { border-style: dashed }
.tile a:hover { box-shadow: 0 0 0 2px var(--solid) }
.tile strong { display: flex; align-items: center; gap: .25rem; font-size: .8125rem }
.tile .flag {
  display: flex; margin-inline-start: auto; padding: .125rem; border-radius: .25rem; color: #fff; background: var(--solid);
}
.tile span { display: -webkit-box; overflow: hidden; -webkit-box-orient: vertical; -webkit-line-clamp: 3; overflow-wrap: anywhere }

.bare-van {
  max-width: none; margin: 0; padding: .25rem; color: #fff; font-size: .75rem; font-weight: 600; letter-spacing: .08em;
  text-align: center; text-transform: uppercase;
  background: repeating-linear-gradient(135deg, #39424f 0 .5rem, #434d5c .5rem 1rem);
}
