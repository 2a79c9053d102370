.help { width: min(44rem, 100vw - 24px); max-width: none }

header { display: flex; align-items: center; justify-content: space-between }

.rules { display: grid; grid-template-columns: auto 1fr; gap: 10px 18px; margin: 18px 0 }
.rules dt { font: 500 1.1rem/1.2 var(--font-heading); color: var(--amber) }
.rules dd { margin: 0; color: #c6cee8 }

.wide-only { padding-top: 6px; border-top: 1px solid var(--line) }
.wide-only :global(dl) { display: block; columns: 2; column-gap: 32px }
