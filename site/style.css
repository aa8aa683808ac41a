@import "stet/look";

@palette { color: #f5c451; gray: cool }

#globe { display: block; width: 100%; height: 100dvh; background: #05080f }
