.log { columns: 19rem; gap: 2rem; margin: 0; padding: 0; font-size: 0.875rem }

li {
  display: flex;
  align-items: baseline;
  gap: 0.75rem;
  margin: 0;
  padding-block: 0.15rem;
  break-inside: avoid;
}
