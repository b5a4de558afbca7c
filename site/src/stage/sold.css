.outline { fill: #fff; fill-opacity: 0; stroke: #ffe14d; stroke-width: 6; stroke-linejoin: round; animation: flash 0.7s }

@keyframes flash { 25% { fill-opacity: 0.6 } }

.price-tag {
  fill: #ffe14d;
  stroke: #1c1633;
  stroke-width: 11;
  stroke-linejoin: round;
  paint-order: stroke;
  font-weight: 800;
  text-anchor: middle;
  animation: rise 1.2s cubic-bezier(0.1, 0.9, 0.2, 1);
}

@keyframes rise { from { translate: 0 70px; scale: 0.3; opacity: 0 } }
