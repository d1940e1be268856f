/* The drawings of the joint. */
.drawing { display: block; width: 100%; background: var(--sky); user-select: none }
.drawing text { text-anchor: middle; font-size: 15px; font-weight: 700; pointer-events: none }
.drawing .name { fill: #7d5c33; font-size: 13px; letter-spacing: 2px }

.drawing .post { fill: var(--post); stroke: #a9793c; stroke-width: 1.5 }
.drawing .beam { fill: var(--beam); stroke: #a9793c; stroke-width: 1.5 }
.drawing .grain { fill: none; stroke: #b9853c38; stroke-width: 1.5 }
.drawing .housing { fill: #45d6c0aa; stroke: var(--housing); stroke-width: 2 }
.drawing .mortise { fill: #fffdf7; stroke: var(--tenon); stroke-width: 1.5; stroke-dasharray: 5 4 }
.drawing .tenon { fill: #ffab5e; stroke: var(--tenon); stroke-width: 2 }
.drawing .peg { fill: #a04fcf; stroke: var(--peg); stroke-width: 1.5 }
.drawing .peg.unsafe { fill: var(--unsafe); stroke: white; stroke-width: 2.5 }
.drawing .peg-number { fill: white; dominant-baseline: central }
.drawing .reference { stroke: var(--reference); stroke-width: 5 }

.measure { pointer-events: none }
.measure path { fill: none; stroke: var(--tint); stroke-width: 1.5 }
.measure text { fill: var(--tint); stroke: #fffc; stroke-width: 4; stroke-linejoin: round; paint-order: stroke }

.waste rect { fill: var(--wash) }
.waste path { stroke: var(--tint); stroke-width: 1.5 }

.draggable { touch-action: none }
.handle { cursor: grab; outline: none }
.handle.held { cursor: grabbing }
.handle .reach { fill: transparent }
.handle:is(:hover, .held) > :is(.tenon, .peg) { stroke-width: 3.5 }
.handle:focus-visible :is(.tenon, .peg, .face) { stroke: #111; stroke-width: 4 }

.knob .face { fill: white; stroke: var(--tint); stroke-width: 2.5 }
.knob path, .handle:is(:hover, .held) .face { fill: var(--tint) }
.handle:is(:hover, .held) .knob path { fill: white }

@media (pointer: coarse) {
  #front-view .reach { r: 28px }
}

.overlay { pointer-events: none }
.overlay .room { fill: #ffffff40; stroke: var(--safe); stroke-width: 1.5; stroke-dasharray: 6 4 }
.overlay text { font-size: 13px; dominant-baseline: central; stroke-width: 3; stroke-linejoin: round; paint-order: stroke }
.overlay .offset { fill: #5d1f7e; stroke: #fffb }
.band rect { fill: #d3f5cf }
.band text { fill: #14602a; stroke: #d3f5cf }
.band.short rect { fill: #ffe0de }
.band.short text { fill: var(--unsafe); stroke: #ffe0de }
.figure-list rect { fill: white }
.overlay .listed { fill: var(--ink); font-weight: 400; text-anchor: start }
.listed .whose { fill: #5d1f7e; font-weight: 700 }
.listed .wood { fill: #14602a; font-weight: 700 }
.listed .wood.short { fill: var(--unsafe) }
.tenon-hole { fill: none; stroke: var(--ink); stroke-width: 1.5; stroke-dasharray: 3 2 }
.post-hole { fill: none; stroke: var(--peg); stroke-width: 4 }
.bore { fill: white }
