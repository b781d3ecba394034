.question { width: 32rem; max-width: calc(100vw - 2rem) }
