.badge { margin-left: 0.4rem; }

/* On a phone, the badge goes under its key and the columns close up, so that all five fit. */
@media (max-width: 40rem) {
  .key-table :global(:is(th, td)) { padding-inline: 0 0.3rem; }
  .key-table :global(:is(th, td):last-child) { padding-inline: 0.5rem 0; }
  .key-table :global(th) { width: auto; font-size: 0.75rem; }
  .key-table :global(th button) { gap: 0; margin-inline: 0; padding-inline: 0; }
  .badge { display: block; width: fit-content; margin-left: 0; padding-inline: 0.25rem; }
}
