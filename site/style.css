@import "stet/look";

@palette { color: #5470d6 }

:root {
  --radius: 10px;
  --font-heading: "Iowan Old Style", "Palatino Linotype", Palatino, Georgia, "Liberation Serif", serif;
  --night: #0b0f20;
  --panel: #151b33;
  --line: #2a3357;
  --soft: #a3aed0;
  --amber: #f5bd74;
  --clock-height: 0px;

  /* This has to be the width and the height in src/paint/frame.stet, as layout.tests checks. */
  --pond-shape: 114 / 92;
}

:root:has(#clock) { --clock-height: 50px }

:root, body { background: var(--night) }

h1, h2, h3 { font-family: var(--font-heading); font-weight: 500; letter-spacing: 0 }
.page :is(h1, h2, h3, p) { margin-block: 0 }

/* The pond is as large as the window's height allows, and the rest fits around it. */
.page {
  --side: 380px;
  --stage: max(560px, (100dvh - 168px) * var(--pond-shape));
  max-width: calc(var(--stage) + var(--side) + 48px);
  margin-inline: auto;
  padding: 0 16px 16px;
  background: none;
}

.page > header { display: flex; align-items: center; gap: 4px; min-height: 56px }
.page h1 { margin-inline-end: auto; font-size: 1.55rem; color: #f6ead6; white-space: nowrap }

main {
  display: grid;
  grid-template: "stage side" auto "nights side" 1fr / minmax(0, 1fr) var(--side);
  gap: 12px 16px;
}

.side-column { grid-area: side; display: flex; flex-direction: column; gap: 12px }

main button:not(.primary) { background: #262f55 }
main button:not(.primary):hover:enabled { background: #323d6b }
:is(button, a).primary { background: var(--amber); color: #241503 }
:is(button, a).primary:hover { background: #ffd398 }

dialog, .toast { border-color: var(--line); background: var(--panel) }
dialog h2 { font-size: 1.5rem }
.toasts { --toasts-inset: 60px 16px auto auto }

.panel { padding: 14px; border: 1px solid var(--line); border-radius: 14px; background: var(--panel) }

@media (max-width: 860px) {
  .page { --side: clamp(304px, 40vw, 380px); padding-inline: 8px }
  .page h1 { font-size: 1.1rem }
  .page > header { gap: 0 }
  .page > header button { padding-inline: 8px }
}

/* A scroll bar can take 15 pixels of the narrowest window, and a touch screen's buttons are wide. */
@media (max-width: 335px) {
  .panel { padding-inline: 8px }
}

/* A finger on the pond aims and can't scroll, so the pond pushes the wind's controls out of the
   window only to stay 200 pixels wide. In a narrow one, the pond comes first, with the controls
   right under it. Under 560 pixels, there's no room for the two and a scroll bar side by side. */
@media (max-width: 860px) and (orientation: portrait), (width < 560px) {
  :root {
    /* A pond that's 200 pixels wide is this high, to the next whole pixel. */
    --least-pond-height: 162px;

    /* The header above the pond, and the wind's controls under it as far as "Let it blow". */
    --controls-height: 256px;
    --pond-height: clamp(
      var(--least-pond-height),
      100dvh - var(--controls-height) - var(--clock-height),
      (100vw - 16px) / (var(--pond-shape))
    );
  }

  main { display: flex; flex-direction: column; gap: 10px }
  .stage { width: min(100%, var(--pond-height) * var(--pond-shape)); margin-inline: auto }
  .side-column { display: contents }
  .notebook { order: 1 }

  /* While there's a clock to slide, the pond stays at the top and the rest scrolls under it, if that
     leaves room for the controls. That takes --least-pond-height, --controls-height and
     --clock-height. A media query can't read them, so 468 is their sum: 162 + 256 + 50. */
  @media (min-height: 468px) {
    :root:has(#clock) { scroll-padding-top: var(--pond-height) }
    main:has(#clock) .stage { position: sticky; top: 0; z-index: 1 }
  }
}

/* In a short one, the controls are beside the pond, with the sketch under them. */
@media (max-height: 620px) and (orientation: landscape) {
  .page { --stage: calc((100dvh - 84px) * var(--pond-shape)) }
  .notebook { order: 1 }
}

/* The clock makes the controls taller, so they need that place in a few more windows. */
@media (max-height: 670px) and (orientation: landscape) {
  main:has(#clock) .notebook { order: 1 }
}
