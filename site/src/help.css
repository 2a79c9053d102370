.help { width: min(44rem, 100vw - 24px); max-width: none }

header { display: flex; align-items: center; justify-content: space-between }

.rules { display: grid; grid-template-columns: auto 1fr; gap: 8px 18px; margin: 0 }
.rules dt { font: 500 1.1rem/1.2 var(--font-heading); color: var(--amber) }
.rules dd { margin: 0; color: #c6cee8 }

.wide-only { padding-top: 12px; border-top: 1px solid var(--line) }
