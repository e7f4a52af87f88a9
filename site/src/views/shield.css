.shield { position: fixed; z-index: 1; translate: -50% -50% }
