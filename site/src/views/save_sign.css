.unsaved {
  display: flex;
  align-items: center;
  gap: 0.4rem;
  margin: 0.3rem 0;
  padding: 0.2rem 0.6rem;
  border-radius: 6px;
  background: var(--loss);
  color: var(--paper-ink);
  font-size: 0.85rem;
  font-weight: 600;
  line-height: 1.3;
}
.unsaved :global(svg) { flex: none }
