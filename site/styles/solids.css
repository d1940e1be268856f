.solids { display: block; width: 100%; background: var(--sky) }
#apart-view { aspect-ratio: 380 / 234 }

.solids .post { --wood: #f5d596 }
.solids .beam { --wood: #f0bf70 }
.solids .tenon { --wood: #ff9d45 }
.solids .housing { --wood: #45e6d4 }
.solids .mortise { --wood: #5a2c0a }
.solids .bored { fill: #5d1f7e }

/* The stroke hides the seams between the blocks of one timber. */
.solids polygon { fill: currentColor; stroke: currentColor; stroke-linejoin: round; vector-effect: non-scaling-stroke }
.facing_front { color: var(--wood) }
.facing_up { color: color-mix(in srgb, var(--wood), white 40%) }
.facing_beam { color: color-mix(in srgb, var(--wood), #7a4410 25%) }
