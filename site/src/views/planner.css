section, form { display: grid; gap: 0.5rem }

section {
  padding: 0.75rem;
  border: 1px solid var(--sunlight);
  border-radius: 8px;
  background: var(--raised);
  outline: none;
}

h3, p { margin: 0 }
h3 { font-size: 0.95rem }
p { font-size: 0.82rem }
label { grid-template-columns: auto 1fr; align-items: center; column-gap: 0.75rem }
