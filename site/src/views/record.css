section {
  grid-area: record;
  padding: 0.4rem 1rem 0.3rem;
  border-top: 1px solid var(--line);
  background: var(--panel);
}

/* The height is fixed, so that the chart doesn't move under the pointer as the words change. */
header {
  display: flex;
  flex-wrap: wrap;
  align-items: center;
  justify-content: space-between;
  height: 1.8rem;
  overflow: hidden;
}

h2 { margin: 0; font-size: 0.875rem }

h2 small {
  margin-left: 0.4rem;
  color: var(--muted-foreground);
  font-size: 0.75rem;
  font-weight: 400;
}

p { margin: 0; color: var(--ice); font-size: 0.78rem; line-height: 1.1 }

ul { display: flex; gap: 0.7rem; margin: 0; padding: 0 4px }
li { display: flex; align-items: center; gap: 0.3rem; margin: 0; font-size: 0.75rem }
i { width: 0.6rem; height: 0.6rem; border-radius: 2px }

canvas { display: block; width: 100%; height: 164px; cursor: crosshair; touch-action: pan-y }

@media (width < 1100px) {
  header { height: 3.5rem }
}

@media (width < 400px) {
  ul { flex: 1; justify-content: space-between; gap: 0.2rem; padding: 0 }
}
