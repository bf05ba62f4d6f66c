.scorecard { margin: 0; padding: 0; list-style: none }
.scorecard li {
  display: grid;
  grid-template-columns: minmax(0, 1fr) repeat(3, auto);
  align-items: center;
  gap: 0 3rem;
  margin: 0;
  padding-block: .7rem;
  border-top: 1px solid var(--border);
}
h3 { margin: 0; font-size: 1.05rem; overflow-wrap: anywhere }

.bed { display: flex; align-items: center; gap: .25rem }

.aspect {
  display: flex;
  align-items: center;
  gap: .35rem;
  padding-inline-start: .3rem;
  color: var(--muted-foreground);
  font-size: .85rem;
}
.stars { display: flex }
.stars button { display: grid; place-content: center; width: 2rem; height: 2rem; padding: 0; color: var(--input) }
.stars button :global(svg) { width: 1.4rem; height: 1.4rem; stroke-width: 1.5 }
.stars button:enabled:hover, .stars .lit { color: light-dark(#b86e00, #f2b134) }
.stars .lit :global(svg) { fill: #f2b134 }

@media (width < 56rem) {
  .scorecard li { grid-template-columns: minmax(0, 1fr) }
  .picker { display: flex; justify-content: space-between; max-width: 24rem }
  .aspect { padding: 0; font-size: .95rem }
  .stars button { width: 2.75rem; height: 2.6rem }
  .stars button :global(svg) { width: 1.7rem; height: 1.7rem }
}
