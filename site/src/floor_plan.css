.floor { display: flex; flex-wrap: wrap; justify-content: center; gap: 0.75rem }

.party {
  display: grid;
  flex: 1 1 auto;
  min-width: 14rem;
  align-content: center;
  gap: 0.4rem;
  padding: 0.9rem;
  border-radius: var(--radius);
  background: color-mix(in srgb, var(--cloth, var(--tomato)) 6%, transparent);
}

.party:nth-child(2) { --cloth: var(--basil) }

.cloth {
  display: grid;
  place-items: center;
  min-height: 108px;
  padding: 0.75rem 1rem;
  box-shadow: 0 6px 14px -8px rgb(60 30 10 / 50%);
}

.bare { --cloth: #c9bfb4; width: min(100%, 18rem); margin: 1rem auto; box-shadow: none }

.bare :global(svg) {
  box-sizing: content-box;
  width: 1.6rem;
  height: 1.6rem;
  padding: 1.1rem;
  border-radius: 50%;
  background: var(--card);
  color: var(--muted-foreground);
}

.place-card {
  display: grid;
  padding: 0.55rem 1rem;
  border-radius: 0.35rem;
  background: var(--card);
  box-shadow: 0 1px 4px rgb(0 0 0 / 25%);
  text-align: center;
}

h3 { margin: 0; font-family: var(--font-heading); font-size: 1.2rem }
.size { margin: 0; color: var(--muted-foreground) }

ul {
  display: flex;
  flex-wrap: wrap;
  justify-content: space-evenly;
  gap: 0.4rem;
  margin: 0;
  padding: 0;
  list-style: none;
}

li {
  display: flex;
  flex-direction: column;
  align-items: center;
  gap: 0.25rem;
  min-width: 3.25rem;
  max-width: 6rem;
  margin: 0;
}

.far { flex-wrap: wrap-reverse }
.far li { flex-direction: column-reverse }

.chair { position: relative; display: flex; border-radius: 50%; box-shadow: 0 0 0 2px var(--card) }
.guest { font-size: 0.8rem; line-height: 1.15; text-align: center }
.me .chair { outline: 2px solid var(--foreground); outline-offset: 2px }
.me .guest { font-weight: 700 }

.favorite { position: absolute; inset: -0.3rem -0.45rem auto auto; display: flex; color: #a86a00 }
.favorite :global(svg) { fill: var(--gold) }
