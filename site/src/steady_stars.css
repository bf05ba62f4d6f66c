.steady-text { position: relative; display: block; font-variant-numeric: tabular-nums }
.steady-text::before { content: attr(data-longest); visibility: hidden }
.steady-text > span { position: absolute; inset: 0 }

.steady-row { flex-wrap: nowrap; min-height: 1.7rem; white-space: nowrap }

.steady-figures :global(dd:first-of-type) { white-space: nowrap }

/* route_drawing.css shows the hint by this same container query. */
.around-drawing { display: contents }
@media screen {
  .steady-drawing :global(.drawing) { overflow-x: scroll; scrollbar-width: thin; scrollbar-color: var(--input) transparent }
}
.steady-drawing :global(.scroll-hint) { display: block; visibility: hidden }
@container (width >= 0.5px) { .steady-drawing :global(.scroll-hint) { visibility: visible } }

.unseen { visibility: hidden }
