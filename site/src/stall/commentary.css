.commentary { min-height: 1.5em; margin: 0.5rem 0 0.35rem; font-size: 1rem; text-align: center; text-wrap: balance }

@media (max-width: 52rem) {
  .commentary { min-height: 3em; margin-bottom: 0; font-size: 0.85rem }
}

/* The news of a very long chain scrolls, or it would push Bowl out of an upright phone's window. */
@media (max-width: 35rem) {
  .commentary { max-height: 7.5em; overflow-y: auto }
}
