.moves { display: flex; justify-content: end; gap: 0.25rem; }
.moves :global(button.icon) { margin-inline: 0; }

/* Beside the settings on a small laptop, the columns close up so that the buttons stay in view. */
@media (60rem <= width < 72rem) {
  .positions :global(:is(th, td)) { padding-inline: 0.2rem; }
  .positions :global(th) { width: auto; font-size: 0.75rem; }
  .positions :global(th button) { gap: 0; margin-inline: 0; padding-inline: 0; }
}

/* Up to this width the table turns each row into a card. Its figures go three abreast. */
@media (max-width: 48rem) {
  .positions :global(tbody tr) { display: grid; grid-template-columns: repeat(3, 1fr); gap: 0 0.5rem; }
  .positions :global(tbody tr)::before, .positions :global(tbody tr)::after { display: none; }
  .positions :global(tbody td) { display: grid; padding-inline: 0; }
  .positions :global(tbody td)::before { position: static; width: auto; margin: 0; }
  .positions :global(tbody td:first-child) { grid-area: 1 / 1; }
  .positions :global(tbody td:last-child) { grid-area: 1 / 2 / auto / -1; }
}
