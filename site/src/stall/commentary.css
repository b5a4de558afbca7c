.commentary { min-height: 3em; margin: 0.6rem 0 0; font-size: 1rem; text-align: center; text-wrap: balance }

@media (max-width: 52rem) {
  .commentary { font-size: 0.85rem }
}
