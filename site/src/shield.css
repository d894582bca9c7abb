.shield { position: fixed; z-index: 100; aspect-ratio: 1; border-radius: 50%; translate: -50% -50% }
