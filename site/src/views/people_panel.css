/* A long name or home wraps, so that the table never has to scroll sideways. */
.stack :global(td) { font-size: 0.875rem; white-space: normal }
