.day-picker { width: 9.5rem; min-width: 0; font-weight: 600 }
.title { flex: 1 }
