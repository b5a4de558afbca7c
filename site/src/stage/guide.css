.chalk { fill-opacity: 0.36; stroke: #fff; stroke-width: 2.5; stroke-dasharray: 9 8; stroke-linecap: round }
.suggestion { fill: #fff; stroke: #1c1633; stroke-width: 3; stroke-linejoin: round }
