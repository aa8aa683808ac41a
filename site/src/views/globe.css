.stage { grid-area: globe; position: relative; min-height: 0 }

canvas { position: absolute; inset: 0; width: 100%; height: 100%; cursor: grab; touch-action: none }
canvas:active { cursor: grabbing }
canvas.pointing { cursor: pointer }

/* The sun's glow fades out where the canvas meets the guide. */
@media (width >= 1000px) {
  canvas { mask-image: linear-gradient(to right, transparent, #000 2.5rem) }
}
