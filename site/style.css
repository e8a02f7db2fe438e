@import "stet/look";

@palette { color: #ffd23f; gray: cool }

#court { width: 900px; aspect-ratio: 5 / 4 }
