section { display: grid; gap: 0.6rem; padding-top: 0; border: 0 }
ul { margin: 0; padding: 0; border: 1px solid var(--border); border-radius: calc(var(--radius) * 1.5); background: var(--card); list-style: none }
li { display: flex; flex-wrap: wrap; align-items: center; gap: 0.6rem 1rem; margin: 0; padding: 0.8rem 1rem }
li + li { border-top: 1px solid var(--border) }
.row { margin-inline-start: auto }
.row:empty { display: none }
.empty { padding-block: 1.5rem; border: 1px dashed var(--border); border-radius: calc(var(--radius) * 1.5) }

.particulars { display: grid; flex: 1 1 12rem; gap: 0.15rem; overflow-wrap: anywhere }
.particulars p { display: flex; flex-wrap: wrap; align-items: center; gap: 0.15rem 0.5rem; margin: 0 }
a { color: inherit; text-decoration: none }
a:hover { color: var(--primary-text); text-decoration: underline }

/* A bound volume's spine, with its number in gilt. As on the shelves, the library's own are red. */
.spine {
  display: grid;
  flex: none;
  place-items: center;
  width: 2.2rem;
  height: 3.1rem;
  border-radius: 3px;
  background: var(--gilt-bands), var(--their-cloth);
  color: #fff6dc;
  font: 600 0.85rem var(--font-heading);
}
.spine.mine { background-color: var(--own-cloth) }
