@import "stet/look";

/* An answer sheet is printed in magenta on cream paper. */
@palette { color: #b0245c; gray: warm }

:root {
  --radius: 10px;
  --font-heading: Charter, "Bitstream Charter", Cambria, "Noto Serif", "Liberation Serif", serif;
  --paper: light-dark(#faf6ef, #171413);
  --sheet-line: light-dark(#ecc6d5, #4a2c38);
  --sheet-tint: light-dark(#fcebf1, #2e1b23);
  --chance-ink: light-dark(#10b596, #0a8270);
  --average-ink: light-dark(#f5a623, #a16207);
  --hairline: light-dark(#fff5, #0003);
  --pass: light-dark(#0f9d83, #2fbfa5);
  --may-pass: light-dark(#a9e2d6, #1c5148);
  --fail: light-dark(#c9bfb3, #6b615a);
}

[data-landmark="sure_only"] { --landmark: light-dark(#4f5d78, #a9b7d3); }
[data-landmark="best_chance"] { --landmark: light-dark(#c01a5e, #ff7fb0); }
[data-landmark="best_average"] { --landmark: light-dark(#a35c00, #f5b53f); }

html, body { background: var(--paper); }
h2 { font-family: var(--font-heading); }
h1, h2, h3, p { margin: 0; }

.page { max-width: 90rem; margin-inline: auto; padding: 1.25rem clamp(0.75rem, 2.5vw, 2rem) 3rem; }

.masthead {
  display: flex;
  flex-wrap: wrap;
  align-items: center;
  gap: 0.75rem 1rem;
  margin-bottom: 1.5rem;
  padding-bottom: 1.1rem;
  border-bottom: 2px solid var(--primary-text);
}

.masthead hgroup { flex: 1 1 16rem; }
.masthead h1 { color: var(--primary-text); font-size: 1.7rem; line-height: 1.1; }

.options { display: grid; grid-template-columns: auto auto; gap: 3px; color: var(--primary-text); }

.options span {
  display: grid;
  place-content: center;
  width: 1.45rem;
  height: 1.45rem;
  border: 1.5px solid;
  border-radius: 50%;
  font-size: 0.75rem;
  font-weight: 700;
}

.options .filled { border: none; background: var(--foreground); color: var(--paper); }

.link-notice { margin-bottom: 1.5rem; }

main { display: grid; grid-template-columns: minmax(0, 1fr); align-items: start; gap: 1.5rem; }

@media (min-width: 62rem) {
  main { grid-template-columns: 19.5rem minmax(0, 1fr); }
}

@media (min-width: 62rem) and (min-height: 52rem) {
  .inputs { position: sticky; top: 0.75rem; }
}

.results { display: grid; grid-template-columns: minmax(0, 1fr); gap: 1rem; }

/* The notice takes no room, so that the results don't jump while a number is being retyped. */
.stale-notice { position: sticky; top: 1rem; z-index: 5; height: 0; margin-bottom: -1rem; }
.stale-notice ~ * { opacity: 0.35; }

.pair { display: flex; flex-wrap: wrap; gap: 0.75rem; }
:where(.pair) > * { flex: 1 1 26rem; min-width: 0; }

.panel {
  display: flex;
  flex-direction: column;
  gap: 0.65rem;
  min-width: 0;
  padding: 0.9rem clamp(0.7rem, 2vw, 1rem);
  border: 1px solid var(--border);
  border-radius: var(--radius);
  background: var(--card);
}

.panel > header { display: flex; flex-wrap: wrap; align-items: center; justify-content: space-between; gap: 0.25rem 0.75rem; min-height: 2rem; }
.panel h2 { font-size: 1.25rem; }
.note { color: var(--muted-foreground); font-size: 0.82rem; }

.legend { display: flex; flex-wrap: wrap; gap: 0.15rem 0.7rem; margin: 0; padding: 0; font-size: 0.75rem; list-style: none; }
.legend li { display: flex; align-items: center; gap: 0.25rem; margin: 0; }
.legend b { color: var(--landmark); }
.legend .stroke { width: 1rem; border-top: 2.5px solid var(--landmark); }

.figures th, .figures td { height: auto; padding-block: 0.45rem; }
.figures th, .figures th * { white-space: normal; }
.figures tr:has(.expected) { --row-background: var(--sheet-tint); }
.figures { --background: var(--card); }
.figures thead th { background: var(--card); }

/* High contrast and print. A printer leaves out backgrounds, and high contrast replaces colours, so
   each view that's drawn with them ends its own sheet with a section of this name:

     src/views/chart.css          the band, and what's drawn in a chart
     src/views/score_spread.css   the bars, the strip, the swatches and the dots
     src/views/verdict.css        the meters and the selected card

   The grid has none, so it goes without its shades, as README.md says. test/contrast_and_print.py
   checks the rest. */

/* A plan's line keeps its colour in high contrast, so its key does too. */
.legend .stroke { forced-color-adjust: none; }
