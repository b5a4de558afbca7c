/* It takes the width that it's given, and its words go under the tag if they must. */
.offer {
  display: flex;
  flex-wrap: wrap;
  gap: 0 0.3rem;
  place-content: center;
  align-items: center;
  width: 100%;
  min-width: 0;
  padding: 0 1px;
  border-radius: 7px;
  background: var(--card);
  box-shadow: inset 0 0 0 1px var(--rule);
  font-size: inherit;
  font-weight: 600;
  line-height: 1.05;
  text-align: center;
  white-space: normal;
}

.offer :global(svg) { width: 0.9rem; height: 0.9rem }
.offer[aria-pressed="true"] { background: var(--offer); box-shadow: inset 0 0 0 1.5px #1c1633; color: #1c1633 }
