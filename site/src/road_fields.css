.places { display: grid; gap: .8rem; margin: 0; padding: 0; list-style: none }
.places li {
  position: relative;
  display: grid;
  grid-template-columns: minmax(0, 1fr) 10rem 4.5rem;
  align-items: start;
  gap: .4rem .8rem;
  margin: 0;
  padding-inline-start: 2rem;
}

/* Each place has a dot, and a piece of road that leads down to the next. */
.places li::before, .places li::after { position: absolute; content: "" }
.places li:not(:last-child)::before { inset: 2.5rem auto -3.5rem calc(.5rem - 2px); width: 4px; background: var(--bitumen) }
.places li::after { inset: 2.1rem auto auto 0; width: 1rem; height: 1rem; border-radius: 50%; background: var(--sign) }
.places .terminal::after { border-radius: .25rem; background: var(--primary) }
.places .adding::after { content: none }
.adding button { justify-self: start }

.tools { display: flex; padding-top: 1.6rem }
.ticks { display: flex; flex-wrap: wrap; grid-column: 1 / -1; gap: .4rem 1.2rem }
.ticks label { font-weight: normal }
.remark { grid-column: 1 / -1; margin: 0; font-size: .9rem; overflow-wrap: anywhere }

@media (width < 40rem) {
  .places li { grid-template-columns: minmax(0, 1fr) auto }
  .places li > :global(div:first-child) { grid-column: 1 / -1 }
}
