.seller { cursor: ew-resize }
.outlined { stroke: #1c1633; stroke-width: 1.6; stroke-linejoin: round }
.arrows { fill: none; stroke: #6b4419; stroke-width: 4; stroke-linecap: round; stroke-linejoin: round }
.bangles { fill: none; stroke: #f7b90f; stroke-width: 15; stroke-dasharray: 0 70 4 3 4 100 }
