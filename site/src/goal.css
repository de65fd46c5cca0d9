.goal {
  width: 280px;
}

small {
  color: var(--faded);
  font-size: 0.75rem;
}

p { margin: 0 }

.party {
  display: flex;
  gap: 8px;
  align-items: baseline;
  justify-content: space-between;
  white-space: nowrap;
}

.party strong { font: 600 1.2rem/1.4 var(--font-heading) }

.party span { color: var(--gold) }

progress {
  display: block;
  width: 100%;
  margin: 6px 0;
}

.bearing { font-size: 0.9rem }
