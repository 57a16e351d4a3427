ul { display: grid; gap: 0.4rem; margin: 0; padding: 0; list-style: none }

li {
  display: flex;
  align-items: center;
  gap: 0.25rem;
  min-height: 3.5rem;
  margin: 0;
  border: 1px solid var(--border);
  border-radius: var(--radius);
  transition: background-color 120ms, border-color 120ms;
}

li:hover, .ticked { border-color: color-mix(in srgb, var(--primary) 45%, transparent) }
.ticked { background: color-mix(in srgb, var(--primary) 6%, transparent) }

label {
  display: flex;
  flex: 1;
  align-items: center;
  align-self: stretch;
  gap: 0.75rem;
  min-width: 0;
  padding: 0.4rem 0.8rem;
  cursor: pointer;
}

input { flex: none; margin: 0 }

.support { display: grid; justify-items: end; white-space: nowrap }
.appeal { font-size: 0.72rem; font-weight: 600 }
.takers { display: flex; align-items: center }
.count { min-width: 1.5rem; font-weight: 600; text-align: end }

.face {
  width: 1.5rem;
  height: 1.5rem;
  margin-inline-start: -0.15rem;
  font-size: 0.58rem;
  box-shadow: 0 0 0 1.5px var(--card);
}

@media (max-width: 30rem) {
  .face:nth-child(n + 3) { display: none }
}

.star {
  display: grid;
  flex: none;
  place-items: center;
  width: 2.75rem;
  height: 2.75rem;
  color: var(--muted-foreground);
}

.star :global(svg) { width: 1.3rem; height: 1.3rem }
.star:hover, .star[aria-pressed=true] { color: light-dark(#a86a00, var(--gold)) }
.star[aria-pressed=true] :global(svg) { fill: var(--gold) }
