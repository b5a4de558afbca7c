.stone { fill: light-dark(#8c5a3c, #453142) }
.stone.pale { fill: light-dark(#946142, #4c3748) }
.joints { stroke: light-dark(#74472e, #33233a); stroke-width: 2 }

.straw { fill: light-dark(#e3c491, #a8875f); stroke: light-dark(#d3b078, #987650); stroke-width: 1.5 }
