.hearts { display: inline-flex; gap: 0.1em; vertical-align: -0.12em }
.hearts svg { width: 1.05em; fill: none; stroke: currentColor; stroke-width: 1.5; opacity: 0.35 }
.hearts svg.lit { fill: var(--heart); stroke: var(--heart); opacity: 1 }

.feature { display: inline-flex; align-items: center; gap: 0.25em; padding: 0 0.28em; border-radius: 4px; white-space: nowrap }
.feature i { width: 0.7em; height: 0.7em; border-radius: 50%; box-shadow: 0 0 0 1px #8888 }
.feature.loved { background: var(--gold); color: var(--paper-ink) }
.feature.ruled-out { opacity: 0.45; text-decoration: line-through }
