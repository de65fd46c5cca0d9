.goal {
  width: 280px;
}

small {
  color: var(--faded);
  font-size: 0.75rem;
}

p { margin: 0 }

.party {
  display: flex;
  gap: 8px;
  align-items: baseline;
  justify-content: space-between;
  white-space: nowrap;
}

.party strong { font: 600 1.2rem/1.4 var(--font-heading) }

.party span { color: var(--gold) }

progress {
  display: block;
  width: 100%;
  margin: 6px 0;
  background: rgb(255 255 255 / 0.16);
}

.bearing { font-size: 0.9rem }

.breaking {
  color: var(--ember);
  font-size: 0.85rem;
  line-height: 1.25;
}

@media (max-width: 840px), (max-height: 520px) {
  .goal {
    width: 184px;
    max-width: 100%;
  }

  .party {
    flex-wrap: wrap;
    gap: 0 6px;
    font-size: 0.75rem;
  }

  .party strong { font-size: 0.85rem }

  .bearing,
  .breaking { font-size: 0.78rem }
}

@media (max-height: 640px) {
  .goal { padding: 4px 8px }

  progress { margin-block: 3px }
}

@media (max-height: 520px) {
  small { display: none }
}
