.ticket {
  padding: clamp(1.1rem, 3vw, 1.75rem);
  border-color: color-mix(in srgb, var(--primary) 45%, transparent);
}

.destination { font-size: clamp(2rem, 5vw, 2.75rem); line-height: 1.15 }
.company { font-size: 1.15rem }
.leaving { display: flex; align-items: center; gap: 0.6rem; font-weight: 600 }

.host-note {
  display: flex;
  align-items: center;
  gap: 0.6rem;
  padding: 0.75rem 1rem;
  border-radius: var(--radius);
  background: var(--muted);
  font-weight: 600;
}
