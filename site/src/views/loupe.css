.loupe { width: 36rem; text-align: start }
.frame :global(.picture) { width: 100%; height: 66vh }
.frame { height: 66vh; margin: 0.6rem 0 }
p { margin: 0; font-size: 0.85rem; color: var(--muted-foreground) }
