nav.panel {
  display: flex;
  gap: 2px;
  padding: 4px;

  @variant tight { padding: 2px }
}

button:not(.icon) {
  @variant slim { padding-inline: 6px }
}

button:not(.icon) :global(svg) {
  @variant slim { display: none }
}
