.chart { display: grid; gap: 0.5rem; margin: 0; outline: 0; scroll-margin-top: 5rem; print-color-adjust: exact }
.plot { position: relative; height: 15rem; margin: 1.5rem 0 0 5.5rem; border-block-end: 1px solid var(--input); font-size: 0.8rem }
svg { display: block; width: 100%; height: 100% }
rect { fill: var(--warning-soft) }
line { stroke: var(--series); stroke-width: 2.5; vector-effect: non-scaling-stroke }

.band, .band-key::before { border-inline: 1px solid var(--muted-foreground); background: color-mix(in oklab, var(--foreground) 7%, transparent) }
.band { position: absolute; inset-block: 0 }
.band-key { margin: 0 auto }
.band-key::before { content: ""; display: inline-block; width: 1rem; height: 0.8rem; margin-inline-end: 0.4rem }
.level { position: absolute; inset-inline-end: calc(100% + 0.5rem); translate: 0 -50%; white-space: nowrap; color: var(--muted-foreground) }
.estimate { position: absolute; inset-block: 0; border-inline-start: 1px dashed var(--input) }
.estimate > span { position: absolute; inset-block-end: 100%; translate: -50% -0.1rem; white-space: nowrap; color: var(--muted-foreground) }
.crossing { position: absolute; width: 0.8rem; height: 0.8rem; translate: -50% -50%; border: 2px solid var(--card); border-radius: 50%; background: var(--foreground) }
.crossing.warning { background: var(--warning) }

/* A label goes on the estimate's side of its point, where no trace is below the level line. */
.crossing > span { position: absolute; inset: 0.75rem 0 auto auto; white-space: nowrap; font-weight: 600 }
.crossing.falling > span { inset: 0.75rem auto auto 0 }

.ends { display: flex; justify-content: space-between; margin-inline-start: 5.5rem; font-size: 0.8rem; color: var(--muted-foreground) }
.legend { display: flex; flex-wrap: wrap; justify-content: center; gap: 0.25rem 1.25rem; margin: 0; padding: 0; list-style: none }
.legend li { display: flex; align-items: center; gap: 0.4rem; margin: 0 }
.legend li::before { content: ""; width: 1rem; height: 3px; background: var(--series) }
/* The palette's sixth color is too like its first. */
.series-1 { --series: var(--chart-1) }
.series-2 { --series: var(--chart-2) }
.series-3 { --series: var(--chart-3) }
.series-4 { --series: var(--chart-4) }
.series-5 { --series: var(--chart-5) }
.series-6 { --series: light-dark(#b83280, #f38bc4) }
.series-7 { --series: var(--chart-7) }
.series-8 { --series: var(--chart-8) }
