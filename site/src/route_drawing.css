.drawing { display: flex; align-items: end; overflow-x: auto; padding: .9rem 5.5rem 7.8rem 1rem }
.start { position: relative; height: 1.1rem }
.leg { flex-basis: 0 }

.sky { position: relative; height: 2.4rem }
.arch {
  position: absolute;
  inset: 0 3px .6rem;
  display: flex;
  justify-content: center;
  align-items: start;
  border: 2px solid currentColor;
  border-bottom: 0;
  border-radius: 50% 50% 0 0 / 100% 100% 0 0;
  color: var(--sign-text);
}
.arch span {
  translate: 0 -50%;
  padding-inline: min(.4rem, 3%);
  background: var(--sand);
  font-size: clamp(.65rem, 1.5vw, .95rem);
  font-weight: 700;
  line-height: 1;
  text-align: center;
}

.road {
  display: flex;
  height: 1.1rem;
  background:
    repeating-linear-gradient(90deg, #f7e8c8 0 8px, transparent 0 16px) center / 100% 1.5px no-repeat,
    var(--bitumen);
}
.too-long .arch { color: var(--destructive) }
.too-long .road { background: repeating-linear-gradient(135deg, #c62828 0 7px, #fff 0 12px) }

/* The width keeps neighbouring names apart, even where the stops are close together. */
.stretch { position: relative; width: 1.5rem; min-width: 1.5rem; flex-basis: 0 }

.marker { position: absolute; z-index: 1; top: 50%; right: 0 }
.dot {
  position: absolute;
  translate: -50% -50%;
  display: grid;
  place-content: center;
  width: var(--size, .8rem);
  height: var(--size, .8rem);
  border: 2px solid var(--bitumen);
  border-radius: 50%;
  background: white;
  color: white;
  font-size: .9rem;
  font-weight: 700;
}
.chosen .dot { --size: 1.9rem; border-color: white; background: var(--sign) }
.terminal .dot { --size: 1.6rem; border-color: white; border-radius: .35rem; background: var(--primary) }
.place {
  position: absolute;
  top: .7rem;
  max-width: 10rem;
  overflow: hidden;
  rotate: 40deg;
  transform-origin: 0 50%;
  color: var(--muted-foreground);
  font-size: .85rem;
  text-overflow: ellipsis;
  white-space: nowrap;
}
.chosen .place { color: var(--sign-text); font-weight: 700 }
.terminal .place { max-width: 6.5rem; color: var(--foreground); font-weight: 700 }

@media (width < 40rem) {
  .drawing { padding: .9rem .8rem 7.2rem }
  .stretch { width: .9rem; min-width: .9rem }
  .dot { --size: .65rem; font-size: .75rem }
  .chosen .dot, .terminal .dot { --size: 1.4rem }
  .place { top: .4rem; max-width: 6.5rem; rotate: 90deg; font-size: .75rem }
}

/* Paper can't scroll, so a long road is squeezed to fit. The itinerary names its numbered stops. */
@media print {
  .drawing.crowded { padding: .9rem 1rem }
  .crowded .stretch { width: 0; min-width: 0 }
  .crowded .place, .crowded .marker:not(.chosen, .terminal) { display: none }
}

.thumbnail { padding: .5rem }
.thumbnail :is(.sky, .place) { display: none }
.thumbnail :is(.road, .start) { height: .6rem }
.thumbnail .stretch { width: 0; min-width: 0 }
.thumbnail .dot { --size: .5rem; border-width: 1.5px; font-size: 0 }
.thumbnail :is(.chosen, .terminal) .dot { --size: 1rem }
