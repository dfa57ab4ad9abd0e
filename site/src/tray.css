li { flex-wrap: wrap }
.particulars { display: grid; flex: 1 1 14rem; gap: 0.15rem }
.particulars p { display: flex; flex-wrap: wrap; align-items: center; gap: 0.15rem 0.5rem; margin: 0 }
a { color: inherit; text-decoration: none }
a:hover { color: var(--primary-text); text-decoration: underline }
.empty { padding-block: 1.5rem }
