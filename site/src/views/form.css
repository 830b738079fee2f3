aside { display: grid; grid-template-columns: repeat(auto-fit, minmax(min(18rem, 100%), 1fr)); gap: 0.75rem; }

section { overflow: hidden; border: 1px solid var(--sheet-line); border-radius: var(--radius); background: var(--card); }

h2 {
  padding: 0.4rem 1rem;
  background: var(--sheet-tint);
  color: var(--primary-text);
  font: 700 0.75rem/1.4 var(--font-sans);
  letter-spacing: 0.09em;
  text-transform: uppercase;
}

.group { display: grid; gap: 0.3rem; padding: 0.65rem 1rem; border-top: 1px solid var(--sheet-line); }

.line, .title, .entry { display: flex; align-items: center; gap: 0.5rem; }
.line { justify-content: space-between; }
label { font-size: 0.87rem; font-weight: 400; }
.title { font-size: 0.95rem; font-weight: 700; }
.entry { flex: 0 0 5.1rem; gap: 0.35rem; color: var(--muted-foreground); font-size: 0.8rem; }

.text { flex: none; width: 5.1rem; height: 2rem; min-height: 0; padding: 0 0.5rem; font-size: 1rem; font-weight: 700; text-align: end; }
.entry .text { width: 3.5rem; }

small { font-size: 0.78rem; line-height: 1.35; }
.hint { color: var(--muted-foreground); }

.bubbles { display: flex; gap: 2px; }
.bubbles i { width: 0.85rem; height: 0.85rem; border-radius: 50%; background: var(--foreground); }

.bubbles .ruled-out {
  border: 1px solid;
  background: linear-gradient(135deg, transparent 44%, currentColor 44% 56%, transparent 56%);
  color: var(--primary-text);
  opacity: 0.55;
}

.segmented { display: flex; width: 100%; margin-bottom: 0.2rem; }
.segmented button { flex: auto; padding-inline: 0.3rem; }
