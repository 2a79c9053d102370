.clock { grid-column: 1 / -1; display: flex; align-items: center; gap: 8px; scroll-margin-block: 24px }

time { flex: none; width: 2.7em; font-weight: 600; font-variant-numeric: tabular-nums; color: var(--amber) }
input { flex: 1; min-width: 0; height: 40px; margin: 0; touch-action: none }
