.rules {
  display: grid;
  grid-template-columns: repeat(auto-fit, minmax(14rem, 1fr));
  gap: 1rem 1.75rem;
  margin: 0.5rem 0;
  padding: 0;
  list-style: none;
}

li { margin: 0; counter-increment: rule; font-size: 0.9rem }
h3 { margin-bottom: 0.25rem; font-size: 1rem }
h3::before { content: counter(rule) ". " }
.failures { max-width: 46rem; margin-bottom: 0.5rem; font-size: 0.9rem }
