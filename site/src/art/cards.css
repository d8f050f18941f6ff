.line, .cut-line { fill: none; stroke-linecap: round; stroke-linejoin: round }
.line { stroke: currentColor; stroke-width: 2 }
.cut-line { stroke: var(--tone); stroke-width: 1.6 }
.cut { fill: var(--tone) }
