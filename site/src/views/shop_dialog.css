.shop-dialog { max-width: calc(100vw - 1rem) }
header { display: flex; align-items: center; justify-content: space-between; gap: 1rem }

/* A dialog may be drawn inside a panel, whose own rule for headings this has to outweigh. */
.shop-dialog > header h2 { margin: 0; font-size: 1.5rem }
