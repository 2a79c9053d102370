.notebook {
  display: grid;
  gap: 6px;
  padding: 12px 16px 14px;
  border-radius: 4px 14px 14px 4px;
  color: #42362c;
  background: linear-gradient(90deg, rgb(90 60 20 / 0.2), transparent 14px), #f4ead2;
}

header { display: flex; align-items: center; justify-content: space-between }
h2 { font-size: 1.2rem; font-style: italic }
canvas { display: block; width: 100%; aspect-ratio: 110 / 77 }
