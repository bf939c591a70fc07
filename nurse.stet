// Watches a chain of molecular calculations, and says what to do in each round.
