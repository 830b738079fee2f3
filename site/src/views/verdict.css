.verdict { display: grid; gap: 1rem; scroll-margin-top: 1rem; }
.words { display: grid; gap: 0.4rem; }
h2 { font-size: clamp(1.6rem, 2.6vw, 2.2rem); line-height: 1.15; }
p { font-size: 1.02rem; }

.plans { display: grid; grid-auto-flow: column; grid-auto-columns: 1fr; gap: 0.75rem; }

.plan {
  display: grid;
  justify-content: stretch;
  align-content: start;
  gap: 0.1rem;
  padding: 0.75rem 1rem;
  border: 1px solid var(--border);
  border-radius: var(--radius);
  background: var(--card);
  font-size: 0.87rem;
  text-align: start;
}

.plan:hover { border-color: var(--landmark); }
.plan[aria-pressed="true"] { border-color: var(--landmark); box-shadow: 0 0 0 1px var(--landmark); }

.name { color: var(--landmark); font-weight: 700; }
.chance, .at-ends, .average { color: var(--muted-foreground); }
.chance b { color: var(--foreground); font-size: 1.8rem; line-height: 1.2; letter-spacing: -0.02em; }

.meter { height: 5px; margin-bottom: 0.4rem; border-radius: 3px; background: var(--muted); }
.meter span { display: block; height: 100%; border-radius: inherit; background: var(--landmark); transition: width 0.25s; }

@media (max-width: 40rem) {
  .plans { grid-auto-flow: row; gap: 0.5rem; }
  .plan { grid-template-columns: 1fr auto; align-items: baseline; }
  .meter, .at-ends { grid-column: 1 / -1; }
  .chance, .average { text-align: end; }
  .chance b { font-size: 1.35rem; }
}

.verdict-link { position: sticky; bottom: 0.5rem; width: 100%; height: auto; margin-top: 0.75rem; padding: 0.75rem; white-space: normal; }

@media (min-width: 40rem) {
  .verdict-link { display: none; }
}

/* High contrast and print. style.css lists the other sections of this name. */

.meter { print-color-adjust: exact; }

/* A meter keeps the colour of its plan's line. */
.meter span { forced-color-adjust: none; }

/* In high contrast, the look leaves a pressed button's colours to the page, so all of a selected
   card's have to be set here. */
@media (forced-colors: active) {
  .plan[aria-pressed="true"] {
    --landmark: HighlightText;
    --foreground: HighlightText;
    --muted-foreground: HighlightText;
    --muted: transparent;
    background: Highlight;
    color: HighlightText;
    print-color-adjust: exact;
  }
}
