/* A sheet leaves 13 mm all round, so there's a millimeter to spare and nothing is shrunk to fit. */
@page { margin: 12mm }
@page letter { size: letter portrait }
@page tabloid { size: 11in 17in }
@page a4 { size: A4 portrait }
@page a3 { size: A3 portrait }

.on-letter { page: letter }
.on-tabloid { page: tabloid }
.on-a4 { page: a4 }
.on-a3 { page: a3 }

@media screen {
  .printout { display: none }
}

@media print {
  html, body, .page { margin: 0; padding: 0; background: white }
  .page > .workbench { display: none }
}

.leaf { break-inside: avoid }
.leaf + .leaf { break-before: page }

.sheet { display: block; max-width: none; margin: 0 auto; font-size: 2.7px; text-rendering: geometricPrecision }
.sheet :is(.heading, .code) { font-size: 3.6px; font-weight: 700 }
.sheet .foot-end { text-anchor: end }
.join { fill: none; stroke: var(--sheets); stroke-width: 0.35; stroke-linecap: round; stroke-dasharray: 0.01 1.4 }
.target { fill: none; stroke: #111; stroke-width: 0.15 }
.target .quarters { fill: var(--sheets); fill-opacity: 0.3; stroke: none } /* What's under them shows. */
.ruler :is(line, path) { stroke: #111; stroke-width: 0.18 }
.ruler text { font-size: 2.4px; text-anchor: middle }
