.pile { border-radius: var(--radius); background: var(--card); box-shadow: 0 0 0 1px var(--rule); scroll-margin: 0.5rem }

.opener { justify-content: start; width: 100%; border: 0; background: none; box-shadow: none; font-weight: 600 }
small { color: var(--muted-foreground); font-size: 0.78rem; font-weight: 400 }
p { margin: 0; padding: 0.3rem 0.8rem 0.6rem }

/* It's short enough to leave the floor in the window, where a row's strip is outlined. */
ol { max-height: var(--pile-height); margin: 0; padding: 0 0.25rem 0.25rem; overflow: hidden auto; outline: none; scrollbar-width: thin }

li {
  display: grid;
  grid-template: minmax(2.25rem, auto) / 2.3rem minmax(0, 1fr) minmax(3.8rem, 26%);
  gap: 0.4rem;
  margin: 0;
  padding: 0.2rem 0.3rem;
  border-radius: 7px;
  outline-offset: -2px;
  font-size: 0.75rem;
}

.lit { background: var(--track) }
.swatch { align-self: center; border-radius: 5px }
li > :global(.offer) { padding: 0.25rem 0.35rem }
.about { display: grid; align-content: center; font-size: 0.85rem; line-height: 1.2 }
