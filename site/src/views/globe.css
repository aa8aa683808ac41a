.stage { grid-area: globe; position: relative; min-height: 0 }

canvas { position: absolute; inset: 0; width: 100%; height: 100% }
