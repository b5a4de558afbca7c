.queue { display: flex; gap: 0.4rem; min-width: 0; height: 3.1rem; font-size: 0.72rem }
.queue:not(:has(li)) { visibility: hidden }
span { flex: 0 0 3rem; line-height: 1.5rem }

ol { display: flex; gap: 0.3rem; margin: 0; padding: 0; overflow: auto hidden; scrollbar-width: thin }
li { flex: 0 0 2.3rem; margin: 0; list-style: none; text-align: center; white-space: nowrap }
svg { display: block; width: 100%; border-radius: 5px }
