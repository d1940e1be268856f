/* The wraps, whose sizes are in millimeters. Each kind of waste has its own spacing of stripes too,
   for printers that have only black. */
.sawn { --wash: #fff3f1; --tint: #ff6f61 }
.pared { --wash: #eafbf7; --tint: #1fbfa8 }
.mortised { --wash: #fff6dd; --tint: #ff9d1c }

.wrap .panel { fill: white; stroke: #667; stroke-width: 0.25; stroke-dasharray: 3 2 }
.wrap .waste rect { stroke: #111; stroke-width: 0.4 }
.wrap .waste path { stroke-width: 0.6 }
.wrap .outline { fill: none; stroke: #111; stroke-width: 0.5 }
.wrap .outline.unseen { stroke: #778; stroke-width: 0.35; stroke-dasharray: 1 1.5 }
.wrap .datum { stroke: #111; stroke-width: 0.4 }
.wrap .reference-edge { stroke: var(--reference); stroke-width: 0.7 }
.wrap .pointer { fill: #222 }
.wrap .pointer line { stroke: #222; stroke-width: 0.3 }

/* A hole can fall on a caption, which has to show through. */
.wrap .hole circle { fill: var(--peg); fill-opacity: 0.12; stroke: var(--peg); stroke-width: 0.4 }
.wrap .hole line { stroke: #111; stroke-width: 0.2 }

.wrap text {
  fill: var(--tint, #222);
  stroke: white;
  stroke-width: 0.3em;
  stroke-linejoin: round;
  paint-order: stroke;
  font-weight: 700;
  text-anchor: middle;
  dominant-baseline: central;
  text-rendering: geometricPrecision;
}

.flat { display: block; width: 100%; background: var(--sky) }
.flat .wrap .hole circle, .flat .wrap .reference-edge { stroke-width: 1.4 }
.flat .wrap .waste path { stroke-width: 1.3 }
.flat .cell { fill: none; stroke: var(--sheets); stroke-opacity: 0.35; vector-effect: non-scaling-stroke }
.flat .cell-name { fill: var(--sheets); font-weight: 700 }
.flat .cell.left-out { fill: #9a9da3; fill-opacity: 0.7; stroke: #555 }
.flat .cell-name.left-out { fill: #444 }
.flat .left-off { filter: grayscale(1); opacity: 0.35 }

.wraps { --gap: 0.75rem }
.wrap-fields { align-items: end }
.wrap-fields p { margin: 0 0 0.3rem }
#savings { margin: 0; font-size: 0.85rem }
#joint-code { margin-left: 0.2rem; font-size: 1.1rem; letter-spacing: 0.08em }
.wrap-fields input[type="range"] { width: 13rem }

.flat-and-folded { display: grid; grid-template-columns: 3fr 1fr; align-items: center; background: var(--sky) }
.folded { aspect-ratio: 1.2; max-height: 18rem }
.folded .paper-back { fill: #eef0f3; stroke: #99a; stroke-width: 1 }
.folded .panel { stroke: #99a; stroke-width: 1; stroke-dasharray: none }
.folded .reference-edge { stroke-width: 4 }
.folded .waste path, .folded .hole circle { stroke-width: 1.4 }

/* The zoom buttons would hide a corner of the wrap, so they wait until they're wanted. */
@media (hover: hover) {
  .flat-and-folded:not(:hover, :focus-within) button { opacity: 0 }
}

.instructions { display: grid; grid-template-columns: repeat(auto-fit, minmax(17rem, 1fr)); gap: 0.5rem 1rem; margin: 0; padding: 0; font-size: 0.82rem }
.instructions li { margin: 0 0 0 1.2rem }

@media (max-width: 44rem) {
  .flat-and-folded { grid-template-columns: minmax(0, 1fr) }
  .flat { box-sizing: content-box; padding-bottom: 3.25rem }
}
