.change {
  display: flex;
  gap: 0.6rem;
  align-items: center;
  padding: 0.5rem 0.8rem;
  border-radius: var(--radius);
  background: light-dark(#f6e3b4, #3d3114);
  font-weight: 600;
}
