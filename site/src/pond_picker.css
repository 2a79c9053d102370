.picker { width: min(46rem, 100vw - 24px); max-width: none }

header { display: flex; align-items: center; justify-content: space-between }

.carry { display: flex; flex-wrap: wrap; align-items: end; gap: 8px 12px }
.carry :global(label) { flex: 1 1 17rem }
.carry button { background: #262f55 }
.carry button:hover { background: #323d6b }

.ponds { display: grid; grid-template-columns: repeat(auto-fill, minmax(min(17rem, 100%), 1fr)); gap: 8px }

.pond {
  display: grid;
  grid-template-columns: 1fr auto;
  align-content: start;
  gap: 3px 8px;
  padding: 11px 14px;
  border: 1px solid var(--line);
  border-radius: 10px;
  color: inherit;
  text-align: start;
  text-decoration: none;
}

.pond:hover { background: var(--line) }
.pond[aria-current] { border-color: var(--amber) }
.pond b { font: 500 1.1rem var(--font-heading) }
.pond small { grid-column: 1 / -1; color: var(--soft); line-height: 1.35 }
