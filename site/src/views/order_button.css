.refused { opacity: 0.45; cursor: not-allowed }
