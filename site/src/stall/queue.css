.queue { display: flex; gap: 0.4rem; min-width: 0; height: 3.1rem; font-size: 0.72rem }
.queue:not(:has(li)) { visibility: hidden }
span { flex: 0 0 3rem; line-height: 1.5rem }

ol { display: flex; gap: 0.3rem; margin: 0; padding: 0; overflow: auto hidden; scrollbar-width: thin }
li { position: relative; flex: 0 0 2.3rem; margin: 0; list-style: none; text-align: center; white-space: nowrap }
svg { display: block; width: 100%; border-radius: 5px }

.tick {
  position: absolute;
  inset: 0 0 auto auto;
  width: 1.15rem;
  border-radius: 0 5px;
  background: var(--gain);
  color: var(--card);
  font-size: 0.85rem;
  line-height: 1.15rem;
}
