aside {
  --background: var(--panel);
  --card: var(--panel);
  grid-area: panel;
  padding: 0.25rem 1rem 1rem;
  border-left: 1px solid var(--line);
  background: var(--panel);
  overflow-y: auto;
  scrollbar-width: thin;
}

aside :global([role="tabpanel"]) { padding-top: 0.75rem }
aside :global(:is(th, td)) { height: auto; padding: 0.3rem }

ol { margin: 0; padding: 0 }

li {
  display: grid;
  grid-template-columns: 4rem 1fr;
  align-items: baseline;
  margin: 0;
  padding: 0.45rem 0;
  border-bottom: 1px solid var(--line);
}

li small { color: var(--muted-foreground) }
