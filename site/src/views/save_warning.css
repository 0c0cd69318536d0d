.unsaved {
  display: flex;
  justify-content: center;
  align-items: center;
  gap: 0.6rem;
  margin: 0 0 0.4rem;
  padding: 0.35rem 0.7rem;
  border-radius: var(--radius);
  background: var(--alarm);
  color: var(--glaze);
  font-size: 0.85rem;
  line-height: 1.25;
  text-align: left;
}

.unsaved :global(svg) { flex: none }
