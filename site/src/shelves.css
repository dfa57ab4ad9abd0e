.shelves { display: grid; gap: 0.9rem; margin: 0; padding: 0; list-style: none }
li { display: grid; grid-template-columns: 16rem 1fr; gap: 0.25rem 1rem; align-items: end; --cloth: var(--their-cloth) }
li.mine { --cloth: var(--own-cloth) }
small { display: block }
.shelf { position: relative; height: 2.4rem; border-bottom: 3px solid var(--border) }

/* The background is one spine, which is repeated for each volume in the run. */
.books {
  position: absolute;
  inset-block: 0.2rem 0;
  min-width: 2px;
  background-color: var(--cloth);
  background-image:
    linear-gradient(to left, var(--background) min(1.5px, 20%), transparent 0),
    var(--gilt-bands);
}
.open-ended { mask-image: linear-gradient(to left, transparent, black 2.5rem) }

@media (max-width: 56rem) { li { grid-template-columns: 1fr } }
