small { display: block; color: var(--muted-foreground); letter-spacing: 0.06em; text-transform: uppercase }
.addresses { display: grid; grid-template-columns: 1fr 1fr; gap: 1.5rem; padding-block: 1rem; border-block: 1px dashed var(--input) }
address { font-style: normal; white-space: pre-line; overflow-wrap: anywhere }
.stamp { width: fit-content; padding: 0.3rem 0.8rem; border: 2px solid; color: var(--destructive); font: 700 1.1rem ui-monospace, monospace; rotate: -2deg }

@media print { .buttons { display: none } }
