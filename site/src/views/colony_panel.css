h2 { margin: 0 0 0.5rem; font-size: 0.875rem }

.bar {
  display: flex;
  height: 0.7rem;
  border-radius: 4px;
  background: var(--raised);
  overflow: hidden;
}

.bar span { background: currentcolor }

dl { display: flex; justify-content: space-between; margin: 0.4rem 0 0 }
dt { color: inherit; font-size: 0.75rem }
dd { margin: 0; color: var(--foreground) }

:is(.bar, dl) > :nth-child(1) { color: var(--hearth) }
:is(.bar, dl) > :nth-child(2) { color: var(--ice) }
:is(.bar, dl) > :nth-child(3) { color: var(--alarm) }
:is(.bar, dl) > :nth-child(4) { color: #8494b0 }

/* Six columns fit a phone only in smaller type, close together, with no room for unseen arrows. */
.stack :global(:is(th, td, th button, td button)) { font-size: 0.78rem }
.stack :global(table :is(th, td)) { padding-inline: 0.15rem }
.stack :global(th:not([aria-sort$="ending"]) svg) { display: none }
