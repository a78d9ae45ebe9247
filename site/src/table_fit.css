/* What one line of the table needs. The widths that grow with the type are counts of ems. */
.table-fit {
  /* A release's two dots are together about as wide as one digit. */
  --release-digits: calc(var(--release-length) - 1);
  --digit-ems: 0.6;

  /* There are two under "Next upgrade", and one each under "Earliest safe" and "Move plan to". */
  --releases-in-a-line: 4;
  --arrow-and-two-marks-ems: 4.5;
  --releases-ems: calc(var(--releases-in-a-line) * var(--release-digits) * var(--digit-ems) + var(--arrow-and-two-marks-ems));

  /* "Customer", "Worst" and "Lost", and the padding of all six columns. */
  --other-columns: 16rem;
}

/* Beside the grid, the table's panel widens to fit that, as long as the grid keeps its least width. */
@media (min-width: 70.01rem) {
  .table-fit {
    --panel-padding-and-border: 2.4rem;
    --least-for-the-grid: 20rem;
    --table-panel: calc(var(--releases-ems) * 1em + var(--other-columns) + var(--panel-padding-and-border));
    --columns: minmax(0, 1fr) minmax(min(var(--table-panel), 100% - var(--least-for-the-grid)), 1.1fr);
  }
}

/* This makes 100cqw the table's width. */
.table-fit :global(.affected) { container-type: inline-size; }

/* Six columns fit only if they're close together and their headings can wrap. A release can't wrap,
   or the columns would fall out of step, so the very longest get smaller type. */
@media (min-width: 48.01rem) {
  .table-fit :global(#customers .version) { font-size: min(1em, (100cqw - var(--other-columns)) / var(--releases-ems)); }
  .table-fit :global(#customers :is(th, td):not(:first-child)) { padding-inline-start: 0.4rem; }
  .table-fit :global(#customers :is(th, td):not(:last-child)) { padding-inline-end: 0.4rem; }
  .table-fit :global(#customers th) { white-space: normal; }
}

/* In a narrower window each row is a card, where an upgrade that's too long for a line takes two. */
@media (max-width: 48rem) {
  .table-fit :global(#customers .version) { white-space: normal; overflow-wrap: anywhere; }
}
