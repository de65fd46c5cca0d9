.bar {
  display: flex;
  gap: 18px;
  align-items: center;
  padding: 8px 14px 8px 8px;

  @variant narrow {
    flex-direction: column;
    gap: 8px;
    align-items: stretch;
    width: min(100%, 440px);
    padding: 8px;
  }

  @variant tight {
    gap: 4px 10px;
    padding: 4px;
  }

  @variant flat { padding: 2px 4px }

  @variant one-row {
    flex-direction: row;
    align-items: center;
    width: auto;
  }
}

.tools {
  display: flex;
  gap: 4px;

  @variant narrow { gap: 0 }
}

.tool {
  position: relative;
  display: grid;
  justify-items: center;
  width: 78px;
  padding: 8px 0 6px;
  border-radius: 11px;
  font-size: 0.875rem;
  line-height: 1.25;
  white-space: nowrap;

  @variant snug {
    flex: 1 0 auto;
    width: auto;
    min-width: 56px;
    font-size: 0.8rem;
  }

  /* There isn't room to make each button as wide as the longest label. */
  @variant narrow {
    min-width: min(44px, 11vw);
    padding-inline: 3px;
    font-size: min(0.8rem, 3.3vw);
  }

  @variant low {
    padding-block: 3px;
    line-height: 1.15;
  }

  @variant short { gap: 0 }
  @variant flat { padding-inline: 4px }
}

.tool :global(svg) {
  width: 22px;
  height: 22px;
  margin-bottom: 3px;

  @variant low { margin: 0 }
  @variant short { height: 20px }
}

.tool small {
  color: inherit;
  font-size: 0.72rem;
  opacity: 0.75;

  @variant flat { display: none }
}

.tool:hover { background: rgb(255 255 255 / 0.09) }

.tool[aria-pressed="true"] {
  background: var(--cream);
  color: var(--forest);
}

/* It acts at once, so it's set apart from the tools that are taken in hand. */
.prop-up {
  box-shadow: inset 0 0 0 1px currentColor;
  color: #7fdcff;
}

.prop-up:disabled {
  background: none;
  color: var(--faded);
  opacity: 0.45;
}

.waiting {
  position: absolute;
  top: 3px;
  right: 7px;
  min-width: 18px;
  border-radius: 9px;
  background: #c93b26;
  color: white;
  font-size: 0.72rem;
  line-height: 18px;
  text-align: center;
}

.year-controls {
  display: flex;
  gap: 10px;
  align-items: center;

  @variant narrow { padding-left: 6px }

  @variant one-row {
    gap: 4px;
    padding-left: 0;
  }
}

.year-controls button {
  @variant tight {
    height: 38px;
    min-height: 0;
  }
}

.move-on {
  width: 164px;
  height: 48px;
  font-weight: 600;

  @variant narrow { flex: 1 }

  @variant one-row {
    flex: none;
    width: 144px;
    padding-inline: 0;
    font-size: 0.875rem;
  }
}

.days {
  display: grid;
  gap: 5px;
  min-width: 84px;
  font-size: 0.875rem;
  white-space: nowrap;

  @variant no-dots { min-width: 0 }
}

.suns {
  display: flex;
  gap: 3px;

  @variant no-dots { display: none }
}

.suns i {
  width: 10px;
  height: 10px;
  border-radius: 50%;
  background: var(--gold);
  transition: background 0.2s;
}

.suns i.spent { background: rgb(255 255 255 / 0.16) }
