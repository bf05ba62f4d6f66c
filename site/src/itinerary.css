.itinerary { margin: 0; padding: 0; list-style: none }
.itinerary > li { margin-block: 0 }

.halt { display: flex; align-items: center; gap: .8rem }
.halt h3 { margin: 0; font-size: 1.1rem; overflow-wrap: anywhere }
.heading { display: flex; flex-wrap: wrap; align-items: center; gap: .1rem .6rem }
.pin {
  display: grid;
  flex: none;
  place-content: center;
  width: 2rem;
  height: 2rem;
  border-radius: 50%;
  background: var(--sign);
  color: white;
  font-weight: 700;
}
.pin.terminal { border-radius: .45rem; background: var(--primary); color: var(--primary-foreground) }
.pin.night { justify-items: center; height: 2.9rem; border-radius: .45rem; background: var(--night); line-height: 1.2 }
.verdict {
  display: flex;
  flex-wrap: wrap;
  align-items: center;
  gap: .2rem .8rem;
  margin-inline-start: auto;
  color: var(--muted-foreground);
  font-size: .85rem;
}
.verdict > span { display: inline-flex; align-items: center; gap: .25rem }

.clock-note { margin: 0; font-size: .9rem; overflow-wrap: anywhere }
.day { margin: 0; break-after: avoid }
.day small { color: var(--muted-foreground); font-size: 1rem; font-weight: normal }
.halt:has(.times) { flex-wrap: wrap; row-gap: 0; break-inside: avoid }
.halt:has(.times) > :is(h3, .heading) { flex: 1 }
.times { display: flex; flex-basis: 100%; flex-wrap: wrap; align-items: center; gap: 0 .8rem; padding-inline-start: 2.8rem }

/* The road runs down behind the pins. */
.itinerary > li { position: relative; isolation: isolate }
.itinerary > li::before { position: absolute; z-index: -1; inset: 0 auto 0 calc(1rem - 2px); width: 4px; background: var(--bitumen); content: "" }
.itinerary > li:first-child::before { top: 1rem }
.itinerary > li:last-child::before { height: 1rem }

.drive {
  display: grid;
  grid-template-columns: 4rem 1fr 7.5rem;
  align-items: center;
  gap: .1rem .6rem;
  padding-inline-start: 2.8rem;
  padding-block: .6rem 1rem;
  font-size: .9rem;
}
.drive small { grid-column: 1 / -1; color: var(--muted-foreground); overflow-wrap: anywhere }
.spare { color: var(--muted-foreground); text-align: end }
.gauge { height: .45rem; overflow: hidden; border-radius: 1rem; background: var(--border) }
.gauge div { height: 100%; background: light-dark(#d9923b, #c98a3e) }

@media (width < 40rem) {
  .halt { flex-wrap: wrap; row-gap: 0 }
  .halt > :is(h3, .heading) { flex: 1 }
  .verdict { order: 1; flex-basis: 100%; column-gap: .5rem; padding-inline-start: 2.8rem; font-size: .75rem }
}
