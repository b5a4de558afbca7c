<svg xmlns="http://www.w3.org/2000/svg" viewBox="-16 -16 32 32">
  <rect x="-16" y="-16" width="32" height="32" rx="6" fill="#1f3da8"/>
  <circle r="12" fill="#f7b90f"/>
  <circle r="8" fill="#d6222a"/>
  <circle r="3.5" fill="#fff4dc"/>
</svg>
