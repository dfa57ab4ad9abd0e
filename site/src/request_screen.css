.journey { display: grid; grid-template-columns: repeat(5, 1fr); gap: 0.35rem; padding: 0; list-style: none; font-size: 0.9em }
.journey li { margin: 0; padding-top: 0.4rem; border-top: 0.35rem solid var(--border); color: var(--muted-foreground) }
.journey .reached { border-color: var(--primary) }
.journey [aria-current] { color: var(--foreground); font-weight: 600 }

.facts { display: flex; flex-wrap: wrap; gap: 1rem 3rem }
.facts dt { color: var(--muted-foreground); font-size: 0.85em; font-weight: 400 }
.facts dd { margin: 0; font-weight: 500; overflow-wrap: anywhere }
.facts .note { flex-basis: 100% }

.history { padding: 0.9rem 0 0; list-style: none }
.history li { position: relative; margin: 0 0 0 0.3rem; padding: 0 0 1rem 1.2rem; border-left: 2px solid var(--border) }
.history li:last-child { border-color: transparent }
.history li::before { position: absolute; top: 0; left: calc(-0.3rem - 1px); width: 0.6rem; height: 0.6rem; border-radius: 50%; background: var(--input); content: "" }
.history li:last-child::before { background: var(--primary) }
.history li > * { position: relative; top: -0.4rem; display: block; margin: 0 }
