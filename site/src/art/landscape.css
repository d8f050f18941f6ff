/* The page sets these colors by the season. */
.sky { fill: var(--sky) }
.far { fill: var(--far-hills) }
.near { fill: var(--near-hills) }
.leaves { fill: var(--leaves) }
.sky, .far, .near, .leaves { transition: fill 1.2s }

.cloud { fill: #fff; opacity: 0.8 }
.furrows { fill: none; stroke: #66462b; stroke-width: 4 }
.subsoil { fill: var(--earth) }
.sails { fill: #f7ead0; stroke: #6b4a32; stroke-width: 1.4; animation: turn 24s linear infinite }

@keyframes turn { to { rotate: 1turn } }
