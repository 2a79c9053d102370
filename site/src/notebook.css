.notebook {
  display: grid;
  gap: 6px;
  padding: 12px 16px 14px;
  border-radius: 4px 14px 14px 4px;
  color: #42362c;
  background: linear-gradient(90deg, rgb(90 60 20 / 0.2), transparent 14px), #f4ead2;
}

header { display: flex; align-items: center; justify-content: space-between }
hgroup { display: grid; gap: 0 }
hgroup small { font-size: 0.7rem; letter-spacing: 0.08em; text-transform: uppercase; color: #75634e }
.note { font: italic 1rem/1.3 var(--font-heading) }
h2 { font-size: 1.2rem; font-style: italic }
canvas { display: block; width: 100%; aspect-ratio: 110 / 77 }
