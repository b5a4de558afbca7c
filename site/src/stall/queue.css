/* The row is a whole number of swatches wide, and scrolls by whole ones, so none is ever chopped. */
.queue {
  --pitch: 2.6rem;
  --room: round(down, 100% - 4rem, var(--pitch));
  display: flex;
  min-width: 0;
  height: var(--queue-height);
  font-size: 0.72rem;
}

.queue:not(:has(li)) { visibility: hidden }
span { flex: 0 0 3.1rem; line-height: 1.5rem }

ol {
  display: flex;
  width: var(--room);
  margin: 0;
  padding: 0;
  overflow: auto hidden;
  scrollbar-width: thin;
  scroll-snap-type: x mandatory;
}

li {
  position: relative;
  flex: 0 0 var(--pitch);
  margin: 0;
  padding: 0 0.15rem;
  list-style: none;
  text-align: center;
  white-space: nowrap;
  scroll-snap-align: start;
}

.swatch { display: block; width: 100%; border-radius: 5px }

/* It's no wider than the part of the row that's still out of view, so it goes when the end shows. */
.more {
  display: grid;
  width: clamp(0px, var(--count) * var(--pitch) - var(--scrolled) - var(--room) - 2px, 0.9rem);
  place-content: center;
  height: 1.6rem;
  overflow: hidden;
}

.more :global(svg) { width: 0.9rem; height: 0.9rem }

.tick {
  position: absolute;
  inset: 0 0.15rem auto auto;
  width: 1.15rem;
  border-radius: 0 5px;
  background: var(--gain);
  color: var(--card);
  font-size: 0.85rem;
  line-height: 1.15rem;
}

@variant short-upright {
  .queue { order: var(--queue-order) }
}
