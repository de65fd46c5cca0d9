@import "stet/look";

@palette { color: #f0c35c; gray: warm }

:root {
  --font-heading: "Iowan Old Style", "Palatino Linotype", Palatino, Georgia, "Liberation Serif", serif;
  --radius: 12px;
  --cream: #fbf3dc;
  --faded: #c3cdb4;
  --gold: #f5cd68;
  --ember: #ff9d80;
  --forest: #12261e;
}

body { background: var(--forest) }

/* The controls float over the canvas, and let the pointer through between them. */
.game {
  position: relative;
  display: flex;
  flex-direction: column;
  justify-content: space-between;
  height: 100dvh;
  padding: 14px;
  overflow: hidden;
  color: var(--cream);
}

.game > header,
.game > footer {
  position: relative;
  display: flex;
  gap: 8px;
  pointer-events: none;
}

.game > header { align-items: flex-start }

.game > footer {
  flex-direction: column;
  align-items: center;
  margin-top: auto;
}

#gorge {
  position: absolute;
  inset: 0;
  width: 100%;
  height: 100%;
  touch-action: none;
  outline-offset: -3px;
}

#gorge.has-target { cursor: pointer }

.panel {
  position: relative;
  isolation: isolate;
  margin: 0;
  padding: 10px 16px;
  border: 1px solid rgb(255 240 200 / 0.14);
  border-radius: 16px;
  background: rgb(16 34 27 / 0.9);
  box-shadow: 0 6px 24px rgb(0 0 0 / 0.25);
  pointer-events: auto;
  touch-action: none;
}

/* A panel takes the pointer at its rounded corners too, and just beyond its edge. */
.panel::before {
  position: absolute;
  inset: -3px;
  z-index: -1;
  content: "";
}

.advice,
.refusal {
  padding-block: 7px;
  font: 1.05rem/1.35 var(--font-heading);
  text-align: center;
}

.advice b {
  margin-right: 6px;
  color: var(--gold);
}

.refusal { color: var(--ember) }

.bar {
  display: flex;
  gap: 18px;
  align-items: center;
  padding: 8px 14px 8px 8px;
}

.year-controls {
  display: flex;
  gap: 10px;
  align-items: center;
}

.move-on {
  width: 164px;
  height: 48px;
  font-weight: 600;
}

.corner {
  display: grid;
  grid-template-columns: minmax(0, auto);
  gap: 8px;
  justify-items: end;
  min-width: 0;
  margin-left: auto;
}

.corner nav {
  display: flex;
  gap: 2px;
  padding: 4px;
}

dialog.paper {
  max-width: none;
  background: #f5ebd2;
  color: #35291a;
}

dialog.paper button:not(.primary, :disabled) { background: #e6d7b2 }

dialog.paper h2 {
  outline: none;
  font: 600 1.6rem/1.2 var(--font-heading);
}

.note {
  max-width: 680px;
  padding: 8px 16px;
  background: rgb(251 243 220 / 0.95);
  color: #2c2414;
  font-size: 0.85rem;
  line-height: 1.35;
  text-align: center;
}

.note p {
  max-width: none;
  margin: 0;
}

.danger-ahead {
  color: #b02a16;
  font-weight: 600;
}

.danger-ahead.amber { color: #8a5200 }

.toasts { --toasts-inset: 14px calc(50% - 180px) auto calc(50% - 180px) }

/* The span keeps its size and its place, so in a small window it's the panels that give way. */
@media (max-width: 840px) {
  .game { padding: 8px }

  .panel { padding-inline: 11px }

  .bar {
    flex-direction: column;
    gap: 8px;
    align-items: stretch;
    width: min(100%, 440px);
    padding: 8px;
  }

  .year-controls { padding-left: 6px }

  .move-on { flex: 1 }

  .advice,
  .refusal { font-size: 0.98rem }

  .note { font-size: 0.8rem }
}

@media (max-width: 420px) {
  .game > header { gap: 4px }

  .corner nav .small:not(.icon) { padding-inline: 6px }

  .corner nav .small:not(.icon) svg { display: none }

  .toasts { --toasts-inset: 160px 8px auto 8px }
}

@media (max-height: 799px), (max-width: 840px) and (min-aspect-ratio: 1) {
  .game { padding: 6px }

  .game > footer,
  .corner { gap: 4px }

  .corner nav { padding: 2px }

  .bar {
    gap: 4px 10px;
    padding: 4px;
  }

  .year-controls button {
    height: 38px;
    min-height: 0;
  }

  .advice,
  .refusal,
  .note {
    padding-block: 4px;
    line-height: 1.25;
  }

  /* The widest of the systems' own fonts would take a line or two more than there's room for. */
  .note {
    max-width: 960px;
    font-family: Arial, "Liberation Sans", sans-serif;
  }

  .toasts { --toasts-inset: 6px calc(50% - 168px) auto }
}

/* A wide window has room for the bar in one row. */
@media (min-width: 667px) and (max-width: 840px) and (min-aspect-ratio: 1),
  (min-width: 560px) and (max-height: 520px) {
  .bar {
    flex-direction: row;
    align-items: center;
    width: auto;
  }

  .year-controls {
    gap: 4px;
    padding-left: 0;
  }

  .move-on {
    flex: none;
    width: 144px;
    padding-inline: 0;
    font-size: 0.875rem;
  }
}

/* A note takes fewer lines as one paragraph under its title. */
@media (max-height: 640px) {
  .advice,
  .refusal { font-size: 0.875rem }

  .note {
    padding-inline: 8px;
    font-size: 0.8rem;
  }

  .note strong { display: block }

  .note p { display: inline }

  .note p::before { content: " " }
}

@media (max-width: 420px), (max-height: 640px) {
  .toast {
    padding-block: 4px;
    font-size: 0.875rem;
    line-height: 1.25;
  }
}

/* A phone on its side has room below the span for just the bar and a note. */
@media (max-height: 520px) {
  .game { padding: 4px }

  .game > footer { gap: 3px }

  .bar { padding: 2px 4px }

  .advice,
  .refusal,
  .note {
    padding-block: 2px;
    font-size: 0.8rem;
    line-height: 1.2;
  }

  .note strong {
    display: inline;
    margin-right: 4px;
  }
}

/* So the keeper speaks from under the menu, between the almanac and the goal. */
@media (min-width: 560px) and (max-height: 520px) {
  .corner {
    display: flex;
    flex-direction: row-reverse;
    align-items: flex-start;
  }

  .advice,
  .refusal {
    position: fixed;
    inset: 49px 192px auto;
    width: fit-content;
    margin-inline: auto;
  }
}
