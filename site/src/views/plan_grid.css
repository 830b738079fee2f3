[data-measure="chance"] { --ink: var(--chance-ink); }
[data-measure="average"] { --ink: var(--average-ink); }

.crowded { flex-basis: 100%; }

.axes { display: grid; grid-template: ". across" "up squares" / auto minmax(0, 1fr); gap: 0.1rem; }
.across, .up { color: var(--muted-foreground); font-size: 0.78rem; text-align: center; }
.across { grid-area: across; }
.up { grid-area: up; writing-mode: vertical-rl; rotate: 180deg; line-height: 1; }
.squares { grid-area: squares; container-type: inline-size; }

table {
  --square-width: calc((100cqw - 1.5rem) / var(--columns));
  --largest-figure: 0.75rem;
  --pin-size: 1.05rem;
  --pin-reach: calc(var(--pin-size) / 2 + 2px);
  display: table;
  width: 100%;
  overflow: visible;
  border-collapse: separate;
  border-spacing: 0;
  table-layout: fixed;
}

th, td { padding: 0; border: none; line-height: 1; text-align: center; vertical-align: middle; white-space: nowrap; }
th { height: auto; background: none; color: var(--muted-foreground); font-size: 0.68rem; font-weight: 400; }
th span { display: block; }
thead th { height: 1.6rem; padding-bottom: var(--pin-reach); }
th.current { color: var(--foreground); font-weight: 700; }
.corner { width: 1.5rem; }

td {
  position: relative;
  height: clamp(var(--least-height, 1.05rem), 21rem / var(--rows), 3rem);
  background: color-mix(in oklab, var(--ink) var(--shade), var(--paper));
  box-shadow: inset 1px 0 var(--left-edge, var(--hairline)), inset 0 -1px var(--bottom-edge, var(--hairline));
  cursor: pointer;
}

td.left-step { --left-edge: var(--foreground); }
td.bottom-step { --bottom-edge: var(--foreground); }
td:hover { z-index: 1; outline: 1px solid var(--foreground); }
td[data-landmark] { z-index: 2; outline: 2px solid var(--landmark); }
td[aria-selected="true"] { z-index: 2; outline: 2.5px solid var(--foreground); font-weight: 700; }

/* The steep middle term drops the figure altogether once a square is too narrow to read it in. */
.figure { display: block; font-size: clamp(0px, (var(--square-width) - 16px) * 100, min(var(--largest-figure), var(--square-width) / 2.1)); }

/* Each pin has its own corner, since one plan can be all three landmarks. The two on top move
   outward if the square is too narrow for both. */
.pin {
  --corner: calc(var(--pin-size) / -2);
  --side: min(var(--corner), 50% - var(--pin-size) - 2px);
  position: absolute;
  display: grid;
  place-content: center;
  width: var(--pin-size);
  height: var(--pin-size);
  border-radius: 50%;
  background: var(--landmark);
  box-shadow: 0 0 0 1.5px var(--card);
  color: var(--card);
  font-size: 0.7rem;
  pointer-events: none;
}

.pin[data-landmark="best_chance"] { inset: var(--corner) auto auto var(--side); }
.pin[data-landmark="best_average"] { inset: var(--corner) var(--side) auto auto; }
.pin[data-landmark="sure_only"] { inset: auto auto var(--corner) var(--corner); }

/* Where the star is to the right of the diamond, they swap corners, or they could meet. */
td:has([data-landmark="best_average"]) ~ td [data-landmark="best_chance"] { left: auto; right: var(--side); }
td:has(~ [data-landmark="best_chance"]) [data-landmark="best_average"] { left: var(--side); right: auto; }

/* A pin sits on the line between two rows, and both are tall enough to keep their figures clear of it. */
tr:has(.pin), tr:has(+ tr .pin:not([data-landmark="sure_only"])) {
  --least-height: calc(var(--largest-figure) + 2 * var(--pin-reach));
}

.ramp { width: 3rem; height: 0.55rem; border-radius: 2px; background: linear-gradient(to right in oklab, var(--paper), 70%, var(--ink)); }
