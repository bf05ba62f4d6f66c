.steady-text { position: relative; display: block; font-variant-numeric: tabular-nums }
.steady-text::before { content: attr(data-longest); visibility: hidden }
.steady-text > span { position: absolute; inset: 0 }
