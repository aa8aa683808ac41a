.stage { grid-area: globe; position: relative; min-height: 0 }

canvas { position: absolute; inset: 0; width: 100%; height: 100%; cursor: grab; touch-action: none }
canvas:active { cursor: grabbing }
canvas.pointing { cursor: pointer }

p {
  position: absolute;
  inset: auto 0 0.3rem;
  margin: 0;
  max-width: none;
  color: var(--ice);
  font-size: 0.8rem;
  text-align: center;
}

/* The sun's glow fades out where the canvas meets the guide. */
@media (width >= 1000px) {
  canvas { mask-image: linear-gradient(to right, transparent, #000 2.5rem) }
}
