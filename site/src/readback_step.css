.conversation { display: grid; gap: 0.5rem; outline: none; color: var(--foreground) }

.asked, .heard {
  display: grid;
  padding: 0.4rem 0.7rem;
  border: 1px solid var(--border);
  border-radius: var(--radius);
  background: var(--card);
  font-size: 0.95rem;
}

.heard { border-color: var(--tone) }
.heard .eyebrow { color: var(--tone) }
b { white-space: nowrap }
.answers { display: grid; grid-template-columns: 1fr 1fr; gap: 0.5rem }
.answers button { padding-inline: 0.4rem; white-space: nowrap }
.missed { color: var(--alarm); font-weight: 600 }
