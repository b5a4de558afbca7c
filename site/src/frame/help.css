.help { width: 38rem }
h2 { outline: none; font: 700 1.4rem var(--font-heading) }
ul { display: grid; gap: 0.6rem; margin: 1rem 0; padding: 0; list-style: none; font-size: 0.95rem }
li { margin: 0 }
button { width: 100%; margin-top: 1rem }
.keys { display: grid; grid-template-columns: repeat(2, 1fr); column-gap: 2rem }
