.page { max-width: 54rem; margin: auto; padding: 0.75rem 1rem }
