.pips { display: flex; gap: 3px }
.pips span { flex: 1; height: 0.7rem; border: 1.5px solid var(--rust); border-radius: 3px }
.pips .spare { border: 1.5px dashed #a08c62 }
.pips .spent { background: var(--rust) }
.pips .spent.spare { background: #a08c62 }
small { margin-top: -0.6rem }
