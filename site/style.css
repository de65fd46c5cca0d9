/* The page's frame, and what its panels, dialogs and notices share. Each panel has its own sheet,
   beside its view in src/. */
@import "stet/look";
@import "./layouts.css";

@palette { color: #f0c35c; gray: warm }

:root {
  --font-heading: "Iowan Old Style", "Palatino Linotype", Palatino, Georgia, "Liberation Serif", serif;
  --radius: 12px;
  --cream: #fbf3dc;
  --faded: #c3cdb4;
  --gold: #f5cd68;
  --ember: #ff9d80;
  --forest: #12261e;
}

body { background: var(--forest) }

/* The controls float over the canvas, and let the pointer through between them. */
.game {
  position: relative;
  display: flex;
  flex-direction: column;
  justify-content: space-between;
  height: 100dvh;
  padding: 14px;
  overflow: hidden;
  color: var(--cream);

  @variant narrow { padding: 8px }
  @variant tight { padding: 6px }
  @variant flat { padding: 4px }
}

.game > header,
.game > footer {
  position: relative;
  display: flex;
  gap: 8px;
  pointer-events: none;
}

.game > header {
  align-items: flex-start;

  @variant slim { gap: 4px }
}

.game > footer {
  flex-direction: column;
  align-items: center;
  margin-top: auto;

  @variant tight { gap: 4px }
  @variant flat { gap: 3px }
}

/* This holds the goal and the menu. */
.corner {
  display: grid;
  grid-template-columns: minmax(0, auto);
  gap: 8px;
  justify-items: end;
  min-width: 0;
  margin-left: auto;

  @variant tight { gap: 4px }

  @variant sideways {
    display: flex;
    flex-direction: row-reverse;
    align-items: flex-start;
  }
}

#gorge {
  position: absolute;
  inset: 0;
  width: 100%;
  height: 100%;
  touch-action: none;
  outline-offset: -3px;
}

#gorge.has-target { cursor: pointer }

.panel {
  position: relative;
  isolation: isolate;
  margin: 0;
  padding: 10px 16px;
  border: 1px solid rgb(255 240 200 / 0.14);
  border-radius: 16px;
  background: rgb(16 34 27 / 0.9);
  box-shadow: 0 6px 24px rgb(0 0 0 / 0.25);
  pointer-events: auto;
  touch-action: none;

  @variant narrow { padding-inline: 11px }
}

/* A panel takes the pointer at its rounded corners too, and just beyond its edge. */
.panel::before {
  position: absolute;
  inset: -3px;
  z-index: -1;
  content: "";
}

dialog.paper {
  max-width: none;
  background: #f5ebd2;
  color: #35291a;
}

dialog.paper button:not(.primary, :disabled) { background: #e6d7b2 }

dialog.paper h2 {
  outline: none;
  font: 600 1.6rem/1.2 var(--font-heading);
}

/* In a tight window the notices lie over the upper panels, to keep clear of the span. */
.toasts {
  --toasts-inset: 14px calc(50% - 180px) auto calc(50% - 180px);

  @variant slim { --toasts-inset: 160px 8px auto 8px }
  @variant tight { --toasts-inset: 6px calc(50% - 168px) auto }
}

.toast {
  @variant slim, short {
    padding-block: 4px;
    font-size: 0.875rem;
    line-height: 1.25;
  }
}
