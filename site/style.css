@import "stet/look";

/* Red dirt, with the green of a highway sign for the places where the convoy stops. */
@palette { color: #b4451f; gray: warm }

:root {
  --sign: #0b6b43;
  --sign-text: light-dark(#0b6b43, #5fd39d);
  --night: light-dark(#28306b, #4b56b3);
  --bitumen: light-dark(#3a3532, #57504b);
  --sand: light-dark(#fbf1e3, #2a211b);
}

/* The ground that a route is drawn on. */
.landscape {
  min-width: 0;
  padding: clamp(.8rem, 2.5vw, 1.5rem);
  border-radius: calc(var(--radius) * 1.5);
  background: var(--sand);
}
.landscape > .row { margin-bottom: .6rem }
/* With a timetable there are six figures, which shouldn't leave one in a row by itself. */
@media (width >= 40rem) { .landscape .stats:has(> :nth-child(6)) { grid-template-columns: repeat(3, 1fr) } }
@media (width >= 70rem) { .landscape .stats:has(> :nth-child(6)) { grid-template-columns: repeat(6, auto) } }
@media (width < 40rem) {
  .landscape .stats { gap: .5rem 1rem }
  .landscape .stats dd:first-of-type { font-size: 1.2rem }
}

.with-aside { display: grid; grid-template-columns: minmax(0, 1fr); align-items: start; gap: 2rem 3rem }
@media (width >= 56rem) { .with-aside { grid-template-columns: minmax(0, 1fr) 20rem } }

.badge.in-plan { background: var(--sign); color: white }
.badge.overnight { background: var(--night); color: white }
.crew .screen-only > small { display: block; margin-top: .5rem }
.run-form { max-width: none }
hgroup, .alert { overflow-wrap: anywhere }

/* Two people can have one name, and addresses that only differ at the end. */
.address { white-space: normal; overflow-wrap: anywhere }
dialog :is(h2, p) { overflow-wrap: anywhere }

dialog form > p { margin: 0 }
.stage-notice p { white-space: pre-line }

/* There's little signal on the road, so a plan may go in the cab on paper. */
@media screen { .paper-only { display: none } }
@media print {
  :root { color-scheme: light }
  .screen-only, [role=tablist] { display: none }
  main { print-color-adjust: exact }
}

/* ## Signing in */

.porch {
  min-height: 100dvh;
  padding-block: 8vh 9rem;
  background:
    repeating-linear-gradient(90deg, #f7e8c8 0 2.5rem, transparent 0 5rem) 0 calc(100% - 3.4rem) / 100% 3px no-repeat,
    linear-gradient(0deg, #a8431f 2rem, var(--bitumen) 0 5rem, #c0592b 0 7rem, transparent 0),
    linear-gradient(var(--background), light-dark(#fbd9ae, #46281a));
}
.porch main { max-width: 28rem }
.road-sign {
  display: flex;
  align-items: center;
  justify-content: center;
  gap: .6rem;
  padding: 1.2rem;
  border-radius: .7rem;
  background: var(--sign);
  box-shadow: inset 0 0 0 4px var(--sign), inset 0 0 0 6px white;
  color: white;
  font-size: 1.3rem;
  font-weight: 700;
  text-decoration: none;
}
.signed-out { visibility: hidden }
.sign-in-again { width: 26rem; border: 0; background: none; box-shadow: none }
.sign-in-again[open] { display: grid; gap: 1rem }
.sign-in-again > .row { order: -1 }
.sign-in-again::backdrop { background: var(--background) }
fieldset[name=code] { display: contents }
