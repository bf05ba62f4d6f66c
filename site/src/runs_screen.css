.cards {
  display: grid;
  grid-template-columns: repeat(auto-fill, minmax(min(20rem, 100%), 1fr));
  gap: 1rem;
  padding: 0;
  list-style: none;
}
.card { position: relative; display: grid; align-content: start; gap: .3rem; margin: 0 }
.card:hover { border-color: var(--primary) }
.card :is(h3, p) { margin: 0 }

.top { display: flex; justify-content: space-between; align-items: start; gap: .6rem }
.top a { color: inherit; font-size: 1.1rem; overflow-wrap: anywhere; text-decoration: none }

/* The title's link covers the whole card. */
.top a::after { position: absolute; z-index: 2; inset: 0; content: "" }

.strip { margin-block: .5rem; padding: .7rem .8rem .5rem; border-radius: var(--radius); background: var(--sand) }
.ends { display: flex; justify-content: space-between; gap: 1rem; font-size: .85rem; font-weight: 600 }
.ends span { overflow-wrap: anywhere }
.ends span:last-child { text-align: end }
.reminder { display: flex; align-items: center; gap: .4rem; color: var(--primary-text); font-weight: 600 }
