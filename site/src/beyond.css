.beyond { display: grid; grid-template-columns: repeat(auto-fit, minmax(15rem, 1fr)); gap: 0.5rem 1.1rem; margin-top: 0.8rem }

button {
  display: grid;
  grid-template-columns: auto 1fr;
  justify-items: start;
  gap: 0 0.8rem;
  height: auto;
  padding: 0.6rem 0.9rem;
}

button :global(svg) { grid-row: span 2; width: 1.6rem; height: 1.6rem; color: var(--gold) }
strong { font: 1.1rem var(--font-heading) }
small { color: #e3c9b4; font-weight: 400 }
button :global(.progress) { grid-column: 2 }

h3 { margin: 0.7rem 0 0.3rem; font-size: 1.15rem; font-weight: 500 }
.unfinished { display: grid; grid-template-columns: repeat(auto-fill, minmax(15rem, 1fr)); gap: 0.3rem 1.1rem }

a {
  display: flex;
  align-items: center;
  justify-content: space-between;
  padding: 0.6rem 0.9rem;
  border-radius: var(--radius);
  background: #ffffff14;
  color: inherit;
  text-decoration: none;
}

a:hover { background: #ffffff2c }
