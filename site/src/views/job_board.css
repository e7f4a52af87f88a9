.jobs { display: grid; gap: 0.4rem; margin-block: 1rem }

.job {
  display: flex;
  align-items: center;
  justify-content: space-between;
  padding: 0.7rem 0.9rem;
  border-radius: 8px;
  background: var(--paper);
}

.job:hover { background: #eadcbd }
.job[aria-current="true"] { box-shadow: inset 4px 0 var(--rust); font-weight: 600 }
.stars { display: flex; gap: 2px }
.lit { fill: var(--gold) }
.unlit { opacity: 0.25 }
