.day-picker { width: 9.5rem; min-width: 0; max-width: 100%; font-weight: 600 }
.chosen { overflow: hidden; text-overflow: ellipsis }
.title { flex: 1 }
