g { pointer-events: none }

.casing, .edge { fill: none; stroke-linejoin: round }
.casing { stroke: #1c1633; stroke-width: 9 }
.edge { stroke-width: 5 }
.spotlit .casing { fill: #fff; fill-opacity: 0.3; stroke-width: 13 }
.spotlit .edge { stroke-width: 8 }

circle, .card { stroke: #1c1633; stroke-width: 3 }
text { fill: #1c1633; font-size: 31px; font-weight: 800; text-anchor: middle }
.card { fill: var(--offer) }
.offer-tag text { font-size: 22px }
