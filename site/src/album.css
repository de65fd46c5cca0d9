.album { width: min(980px, 94vw) }

.new-photo { width: min(620px, 94vw, 88dvh) }

ol {
  display: grid;
  grid-template-columns: repeat(auto-fill, minmax(250px, 1fr));
  gap: 22px;
  margin: 0;
  padding: 0;
  list-style: none;
}

li {
  display: grid;
  margin: 0;
}

figure {
  margin: 0;
  padding: 10px 10px 12px;
  background: #fffdf6;
  box-shadow: 0 2px 10px rgb(70 48 16 / 0.28);
  rotate: -0.8deg;
}

li:nth-child(even) figure { rotate: 1deg }

canvas {
  display: block;
  width: 100%;
  aspect-ratio: 8 / 5;
  margin-bottom: 8px;
  filter: sepia(0.22);
}

h3 {
  margin: 0;
  font: 600 1.15rem/1.3 var(--font-heading);
}

small { color: #6d5e44 }

figcaption {
  color: inherit;
  text-align: start;
}

figcaption p {
  margin: 4px 0 0;
  font: italic 0.98rem/1.35 var(--font-heading);
}

.blank {
  display: grid;
  place-content: center;
  min-height: 170px;
  padding: 16px;
  border: 2px dashed #c9b68c;
  color: #6d5e44;
  text-align: center;
}

.outcome {
  margin: 20px 0 0;
  text-align: center;
}
