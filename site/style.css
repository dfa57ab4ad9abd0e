@import "stet/look";

/* Library buckram and warm paper, with a book face for headings and titles. */
@palette { color: #24507a; gray: warm }

:root {
  --font-heading: "Iowan Old Style", Charter, "Bitstream Charter", "Palatino Linotype", Georgia, serif;
  --radius: 0.4rem;
  --own-cloth: #9c4a35;
  --their-cloth: #47698c;
  --gilt-bands: linear-gradient(transparent 16%, #f3dfa880 0 21%, transparent 0 79%, #f3dfa880 0 84%, transparent 0);
}

.brand { font-family: var(--font-heading); font-size: 1.15rem }
.whoami { flex-wrap: nowrap }
.whoami a { display: flex; flex: 1; align-items: center; gap: 0.6rem; min-width: 0; color: inherit; text-decoration: none }
.whoami small { display: block; color: var(--muted-foreground); line-height: 1.2 }
.tight { --gap: 0.5rem }
td small { display: block }
.work { font-family: var(--font-heading); font-size: 1.08em; font-weight: 600 }
.examples { display: grid; grid-template-columns: auto 1fr; gap: 0.4rem 1.25rem; align-content: start; padding: 1rem; border-radius: var(--radius); background: var(--muted); font-size: 0.9em }
.examples dt { color: var(--foreground); font-weight: 600 }
.examples dd { margin: 0; color: var(--muted-foreground) }
.trays { display: flex; flex-wrap: wrap; gap: 2rem; margin-top: 1.5rem }
.trays > .stack { flex: 2 1 18rem; gap: 2rem; align-content: start }
.trays > :first-child { flex: 3 1 28rem }
.pair { display: grid; grid-template-columns: 1fr 2fr; gap: 1rem }
.borrow { --gap: 2.5rem; align-items: start }
.password { max-width: 28rem }
.pasted { min-height: 9rem; max-height: 20rem; font-family: ui-monospace, monospace; tab-size: 32 }
.form-dialog { width: 32rem }

q { font-family: var(--font-heading); font-style: italic; overflow-wrap: anywhere }

/* Libraries in the order that they're asked. */
.line { padding: 0; list-style: none; counter-reset: turn }
.line li { display: flex; align-items: center; gap: 0.8rem; margin: 0; padding-block: 0.5rem; counter-increment: turn }
.line li::before { display: grid; flex: none; place-items: center; width: 1.9rem; height: 1.9rem; border-radius: 50%; background: var(--muted); content: counter(turn) }
.line .current::before { background: var(--primary); color: var(--primary-foreground) }
.line div { display: grid; flex: 1 }

.refusal { max-width: 36rem; margin: 10vh auto; padding-inline: 1rem }
.welcome { display: grid; justify-items: center; gap: 0.6rem; max-width: 24rem; margin: 12vh auto 1.5rem; text-align: center }
.welcome > * { margin: 0 }
.welcome svg { width: 3rem; height: 3rem; color: var(--primary-text) }
.sign-in { width: 100%; max-width: 24rem; margin-inline: auto }
.signed-out { visibility: hidden }
.sign-in-again { width: 26rem; border: 0; background: none; box-shadow: none }
.sign-in-again[open] { display: grid; gap: 1rem }
.sign-in-again > .row { order: -1 }
.sign-in-again::backdrop { background: var(--background) }
fieldset[name=code] { display: contents }
