form :global(input) { width: 100% }
