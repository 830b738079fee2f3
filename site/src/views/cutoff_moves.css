.pair { gap: 1rem 2rem; }
.graph { display: flex; flex-direction: column; gap: 0.5rem; min-height: 17rem; }
.legend { justify-content: center; font-size: 0.85rem; }
.pointer { position: absolute; inset-block: 0; border-left: 1px solid var(--muted-foreground); }

/* The dashes let the best chance show through, when one plan is both. */
.graph :global(.overlay[data-landmark="best_average"] polyline) { stroke-dasharray: 5 2; }

.leader { color: var(--landmark); font-weight: 700; }
