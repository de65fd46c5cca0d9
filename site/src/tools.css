.tools {
  display: flex;
  gap: 4px;
}

.tool {
  position: relative;
  display: grid;
  justify-items: center;
  width: 78px;
  padding: 8px 0 6px;
  border-radius: 11px;
  font-size: 0.875rem;
  line-height: 1.25;
  white-space: nowrap;
}

.tool :global(svg) {
  width: 22px;
  height: 22px;
  margin-bottom: 3px;
}

.tool small {
  color: inherit;
  font-size: 0.72rem;
  opacity: 0.75;
}

.tool:hover { background: rgb(255 255 255 / 0.09) }

.tool[aria-pressed="true"] {
  background: var(--cream);
  color: var(--forest);
}

/* It acts at once, so it's set apart from the tools that are taken in hand. */
.prop-up {
  box-shadow: inset 0 0 0 1px currentColor;
  color: #7fdcff;
}

.prop-up:disabled {
  background: none;
  color: var(--faded);
  opacity: 0.45;
}

.waiting {
  position: absolute;
  top: 3px;
  right: 7px;
  min-width: 18px;
  border-radius: 9px;
  background: #c93b26;
  color: white;
  font-size: 0.72rem;
  line-height: 18px;
  text-align: center;
}

.days {
  display: grid;
  gap: 5px;
  min-width: 84px;
  font-size: 0.875rem;
  white-space: nowrap;
}

.suns {
  display: flex;
  gap: 3px;
}

.suns i {
  width: 10px;
  height: 10px;
  border-radius: 50%;
  background: var(--gold);
  transition: background 0.2s;
}

.suns i.spent { background: rgb(255 255 255 / 0.16) }

@media (max-width: 1020px) {
  .tool {
    flex: 1 0 auto;
    width: auto;
    min-width: 56px;
    font-size: 0.8rem;
  }
}

/* There isn't room to make each button as wide as the longest label. */
@media (max-width: 840px) {
  .tools { gap: 0 }

  .tool {
    min-width: min(44px, 11vw);
    padding-inline: 3px;
    font-size: min(0.8rem, 3.3vw);
  }
}

@media (max-height: 799px) {
  .tool {
    padding-block: 3px;
    line-height: 1.15;
  }

  .tool :global(svg) { margin: 0 }
}

@media (max-height: 640px) {
  .tool { gap: 0 }

  .tool :global(svg) { height: 20px }
}

@media (max-height: 520px) {
  .tool { padding-inline: 4px }

  .tool small { display: none }
}

/* The bar is in one row here, which leaves no room for the suns. */
@media (max-width: 760px) and (max-height: 520px),
  (min-width: 667px) and (max-width: 760px) and (min-aspect-ratio: 1) {
  .days { min-width: 0 }

  .suns { display: none }
}
