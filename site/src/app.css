.page { max-width: 92rem; margin-inline: auto; padding: 0 clamp(0.75rem, 2vw, 1.5rem) 3rem }

header { display: flex; flex-wrap: wrap; align-items: center; gap: 0.6rem 1.25rem; padding-block: 0.9rem }
h1 { display: flex; margin: 0; align-items: center; gap: 0.6rem; font-size: 1.1rem }
main { display: grid; grid-template-columns: minmax(0, 1fr); gap: 1rem }

.mark {
  display: grid;
  place-items: center;
  width: 2rem;
  height: 2rem;
  border-radius: 8px;
  background: #131c2b;
  color: #ffc14d;
}
