.help { width: 48rem; font-size: 0.9rem }

/* A toast stays above a dialog, so the end of the help has to be able to scroll clear of it. The
   toasts are in the help itself, or beside it while it asks about starting over. */
.help:has(:global(.toast), ~ :global(* .toast)) { padding-bottom: 8rem }

h3 { margin: 0.9rem 0 0.1rem; font-size: 1.15rem; color: var(--gold) }
p, ul { margin: 0.2rem 0 }
.scale { display: flex; flex-wrap: wrap; gap: 0.2rem 1.4rem; padding: 0; list-style: none }
.scale li { display: flex; align-items: center; gap: 0.4rem; margin: 0 }
footer { margin-top: 1rem }
