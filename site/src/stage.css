.stage { position: relative; grid-area: stage; overflow: hidden; border-radius: 14px; height: fit-content }

canvas { display: block; width: 100%; aspect-ratio: var(--pond-shape) }
canvas.aiming { cursor: crosshair; touch-action: none }

h2 {
  position: absolute;
  inset: 10px 0 auto;
  font-size: clamp(1rem, 2.2vw, 1.5rem);
  text-align: center;
  color: #fff8ec;
  text-shadow: 0 1px 8px rgb(10 20 60 / 0.8);
  pointer-events: none;
}

.skip { position: absolute; right: 12px; bottom: 12px }

.coaching {
  position: absolute;
  inset: auto 12px 12px;
  width: fit-content;
  margin-inline: auto;
  padding: 0.4em 1.1em;
  border: 1px solid rgb(245 189 116 / 0.5);
  border-radius: 99px;
  background: rgb(11 15 32 / 0.85);
  color: var(--amber);
  font-size: clamp(0.8rem, 1.6vw, 1rem);
  text-align: center;
  pointer-events: none;
}
