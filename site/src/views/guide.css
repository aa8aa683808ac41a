aside {
  grid-area: guide;
  display: flex;
  flex-direction: column;
  justify-content: space-between;
  gap: 0.6rem;
  min-height: 0;
  padding: 0.9rem 0 0.6rem 1rem;
}

.notes { display: grid; gap: 0.4rem; outline: none; overflow-y: auto; scrollbar-width: thin }

.advice {
  display: grid;
  justify-content: start;
  gap: 0.1rem;
  height: max-content;
  padding: 0.4rem 0.55rem;
  border: 1px solid var(--line);
  border-radius: 6px;
  background: var(--panel);
  font-size: 0.8rem;
  line-height: 1.3;
  text-align: left;
  white-space: normal;
}

.advice:hover { background: var(--raised) }
.advice b { font-weight: 500 }
.advice small { color: var(--muted-foreground); font-size: 0.75rem }
.is-warning { border-color: var(--hearth); color: var(--hearth) }
.is-danger { border-color: var(--alarm); color: #ff8fa3 }

@media (width < 1000px) {
  aside { padding: 0.5rem 1rem }

  /* The panel is under the advice here, and its buttons have to stay under the player's finger. So
     the advice scrolls in a box of one height, and the page doesn't scroll to follow a piece of it. */
  .notes { align-content: start; height: 16rem; overflow-anchor: none }
}
