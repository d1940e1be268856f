/* The wraps, whose sizes are in millimeters. Each kind of waste has its own spacing of stripes too,
   for printers that have only black. */
.sawn { --wash: #fff3f1; --tint: #ff6f61 }
.pared { --wash: #eafbf7; --tint: #1fbfa8 }
.mortised { --wash: #fff6dd; --tint: #ff9d1c }

.wrap .panel { fill: white; stroke: #667; stroke-width: 0.25; stroke-dasharray: 3 2 }
.wrap .waste rect { stroke: #111; stroke-width: 0.4 }
.wrap .waste path { stroke-width: 0.6 }
.wrap .outline { fill: none; stroke: #111; stroke-width: 0.5 }
.wrap .outline.unseen { stroke: #778; stroke-width: 0.35; stroke-dasharray: 1 1.5 }
.wrap .datum { stroke: #111; stroke-width: 0.4 }
.wrap .reference-edge { stroke: var(--reference); stroke-width: 0.7 }
.wrap .hole circle { fill: #f6e9fd; stroke: var(--peg); stroke-width: 0.4 }
.wrap .hole line { stroke: #111; stroke-width: 0.2 }

.wrap text {
  fill: var(--tint, #222);
  stroke: white;
  stroke-width: 0.3em;
  stroke-linejoin: round;
  paint-order: stroke;
  font-weight: 700;
  text-anchor: middle;
  dominant-baseline: central;
  text-rendering: geometricPrecision;
}

.flat { display: block; width: 100%; background: var(--sky) }
.flat .cell { fill: none; stroke: var(--sheets); stroke-opacity: 0.35; vector-effect: non-scaling-stroke }
.flat .cell-name { fill: var(--sheets); font-weight: 700 }

.wraps { --gap: 0.75rem }
.paper-fields { align-items: end }
.paper-fields p { margin: 0 0 0.5rem }
