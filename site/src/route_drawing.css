/* --pitch is the least distance between two places, which keeps their dots and their names apart. */
.drawing { --pitch: 1.6rem; container-type: inline-size; overflow-x: auto }
.track { min-width: min-content }
.legs { display: flex; align-items: end; padding: .9rem 6.5rem 7.8rem 1rem }
.start { position: relative; height: 1.1rem }
.leg { flex-basis: 0 }

/* This has a width only if the track is wider than the drawing. Measuring those in code would make
   every scene need Chromium. steady_stars.css keeps room for the hint above a driver's stars. */
.overhang { position: sticky; left: 0; container-type: inline-size; width: clamp(0px, 100% - 100cqw, 1px) }
.scroll-hint {
  display: none;
  width: 16rem;
  margin: 0 0 .5rem;
  color: var(--primary-text);
  font-size: .9rem;
  font-weight: 600;
  overflow-wrap: anywhere;
}
@container (width >= 0.5px) { .scroll-hint { display: block } }

/* A leg is at least as wide as its arch, which holds its time and keeps its two pins apart. */
.sky { height: 2.4rem }
.arch {
  display: flex;
  min-width: 2rem;
  height: 1.8rem;
  margin-inline: 3px;
  justify-content: center;
  align-items: start;
  border: 2px solid currentColor;
  border-bottom: 0;
  border-radius: 50% 50% 0 0 / 100% 100% 0 0;
  color: var(--sign-text);
}
.arch span {
  translate: 0 -50%;
  padding-inline: .2rem;
  background: var(--sand);
  font-size: clamp(.8rem, 1.5vw, .95rem);
  font-weight: 700;
  line-height: 1;
  white-space: nowrap;
}

.road {
  display: flex;
  height: 1.1rem;
  background:
    repeating-linear-gradient(90deg, #f7e8c8 0 8px, transparent 0 16px) center / 100% 1.5px no-repeat,
    var(--bitumen);
}
.too-long .arch { color: var(--destructive) }
.too-long .road { background: repeating-linear-gradient(135deg, #c62828 0 7px, #fff 0 12px) }

.stretch { position: relative; width: var(--pitch); min-width: var(--pitch); flex-basis: 0 }

.marker { position: absolute; z-index: 1; top: 50%; right: 0 }
.dot {
  position: absolute;
  translate: -50% -50%;
  display: grid;
  place-content: center;
  width: var(--size, .8rem);
  height: var(--size, .8rem);
  border: 2px solid var(--bitumen);
  border-radius: 50%;
  background: white;
  color: white;
  font-size: .9rem;
  font-weight: 700;
}
.chosen .dot { --size: 1.9rem; border-color: white; background: var(--sign) }
.terminal .dot { --size: 1.6rem; border-color: white; border-radius: .35rem; background: var(--primary) }

/* A night's pin is taller, and has a moon. It grows upward, which leaves the names their room. */
.night .dot {
  translate: -50% calc(var(--size) / 2 - 100%);
  justify-items: center;
  height: calc(var(--size) * 1.5);
  border-radius: calc(var(--size) * .2);
  background: var(--night);
  line-height: 1.1;
}
.night .dot :global(svg) { width: calc(var(--size) * .55); height: calc(var(--size) * .55); fill: currentColor }
.key { margin: 0 0 .8rem; font-size: .85rem }
.key :global(svg) { display: inline; margin-inline-end: .25rem; fill: currentColor }

.place {
  position: absolute;
  top: .95rem;
  max-width: 10rem;
  overflow: hidden;
  rotate: 40deg;
  transform-origin: 0 50%;
  color: var(--muted-foreground);
  font-size: .85rem;
  line-height: 1.2;
  text-overflow: ellipsis;
  white-space: nowrap;
}
.chosen .place { color: var(--sign-text); font-weight: 700 }
.night .place { color: var(--foreground) }
.terminal .place { max-width: 6.5rem; color: var(--foreground); font-weight: 700 }

@media (width < 40rem) {
  .drawing { --pitch: 1.1rem }
  .legs { padding: .9rem .8rem 7.2rem }
  .dot { --size: .65rem; font-size: .75rem }
  .chosen .dot, .terminal .dot { --size: 1.4rem }
  .place { top: .5rem; max-width: 6.5rem; rotate: 90deg; font-size: .75rem }
}

/* Paper can't scroll, so a long road goes on in another row. The itinerary names its numbered stops. */
@media print {
  .legs { flex-wrap: wrap; row-gap: 7.6rem }
  @media (width >= 40rem) { .place { max-width: 7.8rem } }
  .crowded .legs { row-gap: 1.5rem; padding: .9rem 1rem }
  .crowded .stretch:not(:has(.chosen, .terminal)) { --pitch: 0rem }
  .crowded .place, .crowded .marker:not(.chosen, .terminal) { display: none }
}

/* A thumbnail's dots shrink until they all fit. */
.thumbnail .legs { --pitch: min(1.1rem, 100cqw / var(--thumbnail-dots)); flex-wrap: nowrap; padding: .5rem calc(var(--pitch) * .45) }
.thumbnail .legs:has(.night) { padding-top: .75rem }
.thumbnail :is(.sky, .place) { display: none }
.thumbnail :is(.road, .start) { height: .6rem }
.thumbnail .dot { --size: calc(var(--pitch) * .45); border-width: calc(var(--pitch) * .09); font-size: 0 }
.thumbnail :is(.chosen, .terminal) .dot { --size: calc(var(--pitch) * .9) }
.thumbnail.crowded .stretch:not(:has(.chosen, .terminal)) { --pitch: 0rem }
.thumbnail.crowded .marker:not(.chosen, .terminal) { display: none }
