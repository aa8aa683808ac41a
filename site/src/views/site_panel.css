.site { display: grid; gap: 0.7rem; outline: none }

hgroup { display: flex; align-items: baseline; justify-content: space-between }
h2 { margin: 0; font: 400 1.7rem var(--font-heading) }
hgroup p { margin: 0; color: var(--muted-foreground); font-size: 0.8rem }

figure { margin: 0 }
figcaption { display: flex; justify-content: space-between; margin: 0 0 0.3rem; font-size: 0.8rem }
figcaption b { color: var(--sunlight); font-weight: 500 }

figure svg {
  display: block;
  width: 100%;
  height: 2.1rem;
  border-radius: 4px;
  background: var(--raised);
}

polygon { fill: var(--sunlight); opacity: 0.55 }
line { stroke: #fff; stroke-width: 2; vector-effect: non-scaling-stroke }

.ice figcaption { flex-wrap: wrap; column-gap: 0.5rem }
.ice b { color: var(--ice) }

.gauge { position: relative; border-radius: 4px; background: var(--line); overflow: hidden }
.gauge div { height: 0.5rem; background: var(--ice) }

/* The notch is where the site turns thin. */
.gauge::after { content: ""; position: absolute; inset: 0 auto 0 25%; border-left: 2px solid var(--panel) }

ul { margin: 0; padding: 0 }

li {
  display: flex;
  align-items: center;
  gap: 0.3rem;
  margin: 0;
  padding: 0.5rem 0;
  border-bottom: 1px solid var(--line);
}

li > div { flex: 1; margin-left: 0.3rem; color: var(--foreground) }
li > :global(svg) { width: 1.25rem; height: 1.25rem }
li small { display: block; color: var(--muted-foreground); font-size: 0.75rem }

.condition {
  margin-left: 0.4rem;
  padding: 0 0.35rem;
  border-radius: 1rem;
  background: var(--line);
  font-size: 0.7rem;
}

.solar_field { color: var(--sunlight) }
.ice_mine { color: var(--ice) }
.habitat { color: var(--hearth) }
