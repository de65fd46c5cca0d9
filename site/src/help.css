.help { width: min(860px, 94vw) }

h3 {
  margin: 16px 0 0;
  font: 600 1.15rem/1.3 var(--font-heading);
}

p {
  max-width: none;
  margin: 8px 0;
  color: inherit;
}

ul {
  display: grid;
  gap: 9px;
  margin: 14px 0;
  padding: 0;
  list-style: none;
}

li {
  display: grid;
  grid-template-columns: 24px 1fr;
  gap: 10px;
  margin: 0;
}

li :global(svg) {
  width: 22px;
  height: 22px;
  color: #3d7040;
}
