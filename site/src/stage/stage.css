svg {
  display: block;
  flex: none;
  width: 100%;
  max-width: var(--floor-width);
  margin-inline: auto;
  outline: none;
  cursor: crosshair;
  touch-action: none;
  user-select: none;
  border-radius: 12px;
  box-shadow: 0 6px 20px rgb(40 20 5 / 0.25);
}
