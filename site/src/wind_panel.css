.wind { display: grid; grid-template-columns: auto 1fr; gap: 10px 14px; align-items: center }
.steppers { display: grid; gap: 8px }
.stepper { display: grid; grid-template-columns: auto 1fr auto; align-items: center }

output { display: grid; text-align: center; line-height: 1.25 }
output small { color: var(--soft) }

.actions { grid-column: 1 / -1; display: flex; gap: 8px }
.actions button { height: 44px }
.blow { flex: 1; font-size: 1rem }

.forecast { grid-column: 1 / -1; color: var(--soft); font-size: 0.85rem; line-height: 1.4 }
.forecast b { color: #e6ebfb }
.forecast .splits { color: #ff9d8e }
