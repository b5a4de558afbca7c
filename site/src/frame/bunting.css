svg { position: absolute; inset: 0 0 auto; width: 100%; height: var(--bunting-height) }
