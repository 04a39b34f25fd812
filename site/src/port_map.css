figure { margin: 0; border: 1px solid var(--border); border-radius: var(--radius); background: var(--card); overflow: hidden }
svg { display: block; width: 100%; font-size: 13px }
text { fill: var(--foreground); dominant-baseline: central }
a { text-decoration: none }
.depth { text-anchor: end; font-weight: 700; font-variant-numeric: tabular-nums }
.reduced .depth { fill: var(--doubt) }

.sea { fill: var(--water) }
.sea-name { fill: var(--primary-text); text-anchor: end; font: italic 15px var(--font-heading); letter-spacing: 0.15em }
.bend { fill: none; stroke: var(--water); stroke-width: 12 }

.stretch rect { fill: var(--water) }
.stretch.reduced rect { fill: var(--doubt-fill); stroke: var(--doubt) }
.stretch.unassessed rect { stroke: var(--destructive); stroke-width: 2; stroke-dasharray: 5 3 }
.stretch circle { fill: var(--foreground) }
.rank { fill: var(--background); text-anchor: middle; font-size: 11px; font-weight: 700 }

.berth path { fill: none; stroke: var(--water); stroke-width: 3 }
.berth circle { fill: var(--primary) }
.berth.reduced circle { fill: var(--doubt) }
.berth.unassessed circle { fill: var(--card); stroke: var(--destructive); stroke-width: 2; stroke-dasharray: 3 2 }

.bend, .stretch, .berth { transition: opacity 120ms }
.dim { opacity: 0.25 }

figcaption { --gap: 0.25rem 1.25rem; margin: 0; padding: 0.5rem 0.9rem; border-top: 1px solid var(--border); font-size: 0.8rem }
figcaption i { display: inline-block; box-sizing: border-box; width: 1.4rem; height: 0.8rem; margin-inline-end: 0.4rem; border-radius: 3px; background: var(--water); vertical-align: -1px }
figcaption i.reduced { background: var(--doubt-fill); border: 1px solid var(--doubt) }
figcaption i.unassessed { border: 2px dashed var(--destructive) }
