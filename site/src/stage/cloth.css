/* Strokes stand in for a blur, which would be slow to redraw on every frame. */
.shadow { fill: none; stroke: rgb(25 10 5 / 0.28); stroke-width: 4; stroke-linejoin: round }
.shadow.far { stroke: rgb(25 10 5 / 0.13); stroke-width: 11 }
.strip .selvedge { stroke: #fff4dc; stroke-width: 2 }
