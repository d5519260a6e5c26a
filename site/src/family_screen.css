.family-code {
  padding: 0.75rem;
  border: 2px dashed var(--border);
  border-radius: var(--radius);
  font: 700 1.75rem ui-monospace, monospace;
  letter-spacing: 0.08em;
  text-align: center;
  user-select: all;
}
