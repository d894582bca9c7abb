.front-page { display: grid; gap: 0.8rem; justify-items: center; text-align: center }
p, h2 { margin: 0 }
h2 { font-size: clamp(1.5rem, 5vw, 2.1rem); line-height: 1.1 }

.masthead {
  width: 100%;
  padding-bottom: 0.4rem;
  border-bottom: 4px double;
  font: 700 1.1rem var(--font-heading);
  letter-spacing: 0.18em;
  text-transform: uppercase;
}

.standfirst { font: italic 1.1rem var(--font-heading) }
.portraits { display: flex; flex-wrap: wrap; justify-content: center; gap: 0.8rem 0.6rem }

.portrait {
  display: grid;
  gap: 0.15rem;
  align-content: start;
  width: clamp(5.6rem, 20vw, 8.2rem);
  padding: 0;
  font-size: 0.8rem;
  text-align: center;
  --brass: #c07f05;
}

.portrait svg { width: 100%; border-radius: 6px; background: #2c574c }
button.portrait:hover svg { background: #3b7164 }
.portrait :global(.star-row) { font-size: 1.05rem }
.euros { font: 700 1.15rem / 1.1 var(--font-heading) }
.outcome span { white-space: nowrap }
