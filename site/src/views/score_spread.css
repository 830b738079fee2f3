/* A readout keeps its height as its words change, so that the chart stays under the pointer. */
.readout { min-height: 2lh; font-size: 0.9rem; }

.bar, .swatch { background: var(--fail); }
.clears { background: var(--pass); }
.may-clear { background: repeating-linear-gradient(135deg, var(--pass) 0 2px, var(--may-pass) 2px 5px); }

/* Even the least likely score gets a pixel, to show that it can happen. */
.bar { position: absolute; bottom: 0; max-width: 2.5rem; min-height: 1px; border-radius: 2px 2px 0 0; translate: -50%; }
.bar.pointed { outline: 2px solid var(--foreground); }
.swatch { width: 0.7rem; height: 0.7rem; border-radius: 2px; }
.dot { position: absolute; width: 5px; height: 5px; border-radius: 50%; background: var(--landmark); translate: -50% 50%; }

.strip { position: relative; height: 2rem; }
.window { position: absolute; inset-block: 0; border-radius: 4px 4px 0 0; background: var(--muted); }
.ends { display: flex; justify-content: space-between; gap: 0.5rem; margin-top: 0.2rem; font-size: 0.75rem; }

/* A range takes more words, and a wide one can squeeze the bars together. */
.ranged .readout { min-height: 3lh; }
.ranged .bar { min-width: 1px; }

/* High contrast and print. style.css lists the other sections of this name. */

.strip, .swatch { print-color-adjust: exact; }

/* The dots keep the colour of their plan's line. */
.dot { forced-color-adjust: none; }

/* High contrast would blank the bars, so they're painted in its own colours instead. */
@media (forced-colors: active) {
  .bar, .swatch {
    --pass: Highlight;
    --may-pass: Canvas;
    --fail: color-mix(in srgb, CanvasText 45%, Canvas);
    --foreground: CanvasText;
    forced-color-adjust: none;
  }

  .window { border: 1px dotted; border-bottom: none; }
}
