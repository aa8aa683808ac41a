h3 { margin: 0 0 0.4rem; color: var(--muted-foreground); font: inherit; font-size: 0.78rem }
p { margin: 0; font-size: 0.82rem }

.pair { row-gap: 0.3rem }

/* Each row of the crowd is twenty people. */
.crowd { display: grid; grid-template-columns: repeat(20, minmax(0, 13px)); gap: 4px }

.crowd span {
  aspect-ratio: 1;
  border: 1.5px solid;
  border-radius: 50%;
  background: currentcolor;
  color: var(--hearth);
  scale: 0.85;
}

.crowd .child { color: #ffe9d2; scale: 0.55 }
.crowd .chilled { color: var(--alarm) }
.crowd .traveling { background: none }
