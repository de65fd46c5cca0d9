.almanac { width: 250px }

h1 {
  margin: 0;
  color: var(--gold);
  font: italic 500 1.05rem/1.3 var(--font-heading);
}

.date {
  display: flex;
  gap: 10px;
  align-items: baseline;
  margin: 0 0 4px;
  color: var(--faded);
  font-size: 0.875rem;
  white-space: nowrap;
}

.date strong {
  color: var(--cream);
  font: 600 1.75rem/1.25 var(--font-heading);
}

dl {
  display: flex;
  gap: 22px;
  margin: 0;
}

dt {
  color: var(--faded);
  font-size: 0.75rem;
}

dd {
  display: flex;
  gap: 5px;
  align-items: center;
  margin: 0;
  font-size: 0.9rem;
}

.heavy dd { color: var(--gold) }

.fierce dd { color: var(--ember) }

/* These have the colors of the marks that they count. */
dd.at-risk {
  width: fit-content;
  margin-top: 3px;
  padding: 0 7px;
  border-radius: 9px;
  background: #d8321e;
  color: white;
  font-size: 0.75rem;
  font-weight: 600;
  white-space: nowrap;
}

.forecast + .forecast .at-risk {
  background: #ffa51f;
  color: #33240a;
}

@media (max-width: 840px), (max-height: 520px) {
  .almanac { width: auto }

  h1 { font-size: 0.9rem }

  .date {
    gap: 6px;
    font-size: 0.75rem;
  }

  .date strong { font-size: 1.25rem }

  dl { gap: 10px }

  dt {
    font-size: 0.68rem;
    white-space: nowrap;
  }

  dd { font-size: 0.8rem }
}

@media (max-height: 640px) {
  .almanac { padding: 4px 8px }
}

@media (max-height: 520px) {
  h1 { display: none }
}
