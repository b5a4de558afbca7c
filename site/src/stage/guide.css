rect { fill-opacity: 0.36; stroke: #fff; stroke-width: 2.5; stroke-dasharray: 9 8; stroke-linecap: round }
