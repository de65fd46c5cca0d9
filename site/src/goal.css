.goal {
  width: 280px;

  @variant narrow, flat {
    width: 184px;
    max-width: 100%;
  }

  @variant short { padding: 4px 8px }
}

small {
  color: var(--faded);
  font-size: 0.75rem;

  @variant flat { display: none }
}

p { margin: 0 }

.party {
  display: flex;
  gap: 8px;
  align-items: baseline;
  justify-content: space-between;
  white-space: nowrap;

  @variant narrow, flat {
    flex-wrap: wrap;
    gap: 0 6px;
    font-size: 0.75rem;
  }
}

.party strong {
  font: 600 1.2rem/1.4 var(--font-heading);

  @variant narrow, flat { font-size: 0.85rem }
}

.party span { color: var(--gold) }

progress {
  display: block;
  width: 100%;
  margin: 6px 0;
  background: rgb(255 255 255 / 0.16);

  @variant short { margin-block: 3px }
}

.bearing {
  font-size: 0.9rem;

  @variant narrow, flat { font-size: 0.78rem }
}

.breaking {
  color: var(--ember);
  font-size: 0.85rem;
  line-height: 1.25;

  @variant narrow, flat { font-size: 0.78rem }
}
