.page { max-width: 92rem; margin-inline: auto; padding: 0 clamp(0.75rem, 2vw, 1.5rem) 3rem }

main { display: grid; grid-template-columns: minmax(0, 1fr); gap: 1rem; outline: none }
