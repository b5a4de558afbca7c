.stars { width: 3.1em; height: 1em }
path { fill: var(--rule); stroke-linejoin: round }
.earned { fill: #f7b90f; stroke: #a9690a }
