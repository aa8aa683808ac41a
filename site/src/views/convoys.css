section { display: grid; gap: 0.5rem; outline: none }

h2 { margin: 0; font-size: 0.875rem }
p, ul { margin: 0; font-size: 0.82rem }
