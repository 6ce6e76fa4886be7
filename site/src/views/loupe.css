.loupe { width: 36rem; max-width: calc(100vw - 1rem); text-align: start }
dialog.loupe h2 { font-size: 1.5rem }
.frame :global(.picture) { width: 100%; height: 66vh }
.frame { height: 66vh; margin: 0.6rem 0 }
p { margin: 0; font-size: 0.85rem; color: var(--muted-foreground) }
