.chart { position: relative; flex: 1; min-height: 12rem; margin: 0.25rem 0.5rem 1.3rem 2.2rem; font-size: 0.72rem; touch-action: pan-y; user-select: none; }

.level { position: absolute; inset-inline: 0; border-top: 1px solid var(--border); }
.level span { position: absolute; right: 100%; padding-right: 0.35rem; color: var(--muted-foreground); translate: 0 -50%; }
.tick { position: absolute; top: 100%; padding-top: 0.2rem; color: var(--muted-foreground); translate: -50%; }

.cutoff { position: absolute; inset-block: 0; border-left: 1.5px dashed var(--foreground); }
.cutoff span { position: absolute; top: -0.2rem; padding-inline: 0.3rem; background: var(--card); font-weight: 700; white-space: nowrap; }
.cutoff.late span { right: 2px; }
.cutoff.beyond { border-color: transparent; }

.band { position: absolute; inset-block: 0; border-inline: 1.5px dashed var(--foreground); background: color-mix(in srgb, var(--foreground) 8%, transparent); }
.band.beyond { border-right: none; }

/* The labels are above the plot, so that they hide nothing, and wrap upward. */
.chart:has(.band-labels) { margin-top: 1.3rem; }
.band-labels { position: absolute; inset: auto 0 100%; display: flex; }
.band-labels p { display: flex; flex-wrap: wrap; justify-content: space-between; column-gap: 0.3em; font-weight: 700; line-height: 1.2; }
.band-labels span { white-space: nowrap; }

.overlay, .overlay svg { position: absolute; inset: 0; width: 100%; height: 100%; overflow: visible; pointer-events: none; }
.overlay polyline { fill: none; stroke: var(--landmark); stroke-width: 2; stroke-linejoin: round; vector-effect: non-scaling-stroke; }

/* High contrast and print. style.css lists the other sections of this name. */

.chart { print-color-adjust: exact; }
