.verdict { display: grid; gap: 10px }

header { display: flex; align-items: center; justify-content: space-between; font-size: 1.7rem; line-height: 1 }
h2 { font-size: 1.9rem; line-height: 1; color: #f6ead6; outline: none }
p { color: var(--soft) }

ul { display: flex; flex-wrap: wrap; gap: 5px; margin: 0; padding: 0; list-style: none }
li { margin: 0; padding: 2px 9px; border-radius: 99px; background: #40263a; color: #ffc4ba; font-size: 0.82rem }
li.perfect { background: #1b3b3c; color: #a9ecd0 }

.actions { display: flex; flex-wrap: wrap; gap: 8px }
.actions > * { flex: 1 1 40%; height: 40px }
