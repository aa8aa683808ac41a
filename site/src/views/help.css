.help { width: 44rem; max-width: calc(100vw - 2rem); background: var(--panel) }

h2 { color: var(--sunlight); font: 400 1.7rem var(--font-heading); outline: none }
h3 { margin: 0 0 0.2rem; color: var(--ice); font-size: 0.9rem }

.topics {
  display: grid;
  grid-template-columns: repeat(auto-fit, minmax(min(15rem, 100%), 1fr));
  gap: 1rem 1.5rem;
}
