.balance { display: flex; align-items: center; justify-content: end; gap: 1rem }
.number { order: 1; min-width: 2em; font-weight: 600 }
.track { position: relative; width: 10rem; height: 1.4rem; background: linear-gradient(var(--input) 0 0) center / 1px 100% no-repeat }
.track span { position: absolute; inset-block: 0.35rem; left: 50%; border-radius: 0 3px 3px 0; background: #c08a3e }
.track .in-credit { right: 50%; left: auto; border-radius: 3px 0 0 3px; background: #6487a8 }
