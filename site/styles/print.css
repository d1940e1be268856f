/* A sheet leaves 13 mm all round, so there's a millimeter to spare and nothing is shrunk to fit. */
@page { margin: 12mm }
@page letter { size: letter portrait }
@page tabloid { size: 11in 17in }
@page a4 { size: A4 portrait }
@page a3 { size: A3 portrait }

.on-letter { page: letter }
.on-tabloid { page: tabloid }
.on-a4 { page: a4 }
.on-a3 { page: a3 }

@media screen {
  .printout { display: none }
}

@media print {
  html, body, .page { margin: 0; padding: 0; background: white }
  .page > .workbench { display: none }
}

/* Whatever ran over the paper's edge here would make the browser shrink every sheet. */
.printout { overflow-wrap: anywhere }
.handout { break-after: page; overflow-x: clip }
.handout .data-table { margin-inline: 0; padding-inline: 0 }
.handout table { width: 100%; min-width: 0; table-layout: fixed; font-size: 9pt }
.handout tr { break-inside: avoid; background: none }
.handout tr > :is(th, td) { height: auto; padding: 1.2mm 1.5mm; background: none; white-space: normal }
.handout tr > th:nth-child(4) { width: 20mm }
.handout tr > th:nth-child(5) { width: 37mm }
.handout tr > th:last-child { width: 22% }
.handout .whole { white-space: nowrap }
.handout .caution { margin: 0 }

.leaf { break-inside: avoid }
.leaf + .leaf { break-before: page }

.sheet { display: block; max-width: none; margin: 0 auto; font-size: 2.7px; text-rendering: geometricPrecision }
.sheet :is(.heading, .code) { font-size: 3.6px; font-weight: 700 }
.sheet .foot-end { text-anchor: end }
.join { fill: none; stroke: var(--sheets); stroke-width: 0.35; stroke-linecap: round; stroke-dasharray: 0.01 1.4 }
.target { fill: none; stroke: #111; stroke-width: 0.15 }
.target .quarters { fill: var(--sheets); fill-opacity: 0.3; stroke: none } /* What's under them shows. */
.ruler :is(line, path) { stroke: #111; stroke-width: 0.18 }
.ruler text { font-size: 2.4px; text-anchor: middle }
