.toolbar { display: flex; flex-wrap: wrap; align-items: center; gap: 0.5rem; font-size: 0.82rem; }

/* The rules for .vacant, and for the two buttons on a phone, keep Earlier numbers still as she steps
   through her sets. */
.toolbar .vacant { visibility: hidden; }

@media (max-width: 40rem) {
  .toolbar { justify-content: space-between; gap: 0.4rem 0; width: 100%; }
  .toolbar button { padding-inline: 0.45rem; }
  .toolbar .earlier-numbers { order: 1; }
  .toolbar .my-numbers { order: 2; }

  /* Here My numbers comes last, so it can move nothing if the rest keep to the start of their rows.
     Room that was kept for it could be a whole empty row. */
  .toolbar:has(.earlier-numbers) { justify-content: start; }
  .toolbar:has(.earlier-numbers) .my-numbers { margin-inline-start: auto; }
  .toolbar .my-numbers.vacant { display: none; }
}
