.almanac {
  width: 250px;

  @variant narrow, flat { width: auto }
  @variant short { padding: 4px 8px }
}

h1 {
  margin: 0;
  color: var(--gold);
  font: italic 500 1.05rem/1.3 var(--font-heading);

  @variant narrow, flat { font-size: 0.9rem }
  @variant flat { display: none }
}

.date {
  display: flex;
  gap: 10px;
  align-items: baseline;
  margin: 0 0 4px;
  color: var(--faded);
  font-size: 0.875rem;
  white-space: nowrap;

  @variant narrow, flat {
    gap: 6px;
    font-size: 0.75rem;
  }
}

.date strong {
  color: var(--cream);
  font: 600 1.75rem/1.25 var(--font-heading);

  @variant narrow, flat { font-size: 1.25rem }
}

dl {
  display: flex;
  gap: 22px;
  margin: 0;

  @variant narrow, flat { gap: 10px }
}

dt {
  color: var(--faded);
  font-size: 0.75rem;

  @variant narrow, flat {
    font-size: 0.68rem;
    white-space: nowrap;
  }
}

dd {
  display: flex;
  gap: 5px;
  align-items: center;
  margin: 0;
  font-size: 0.9rem;

  @variant narrow, flat { font-size: 0.8rem }
}

.heavy dd { color: var(--gold) }

.fierce dd { color: var(--ember) }

/* These have the colors of the marks that they count. */
dd.at-risk {
  width: fit-content;
  margin-top: 3px;
  padding: 0 7px;
  border-radius: 9px;
  background: #d8321e;
  color: white;
  font-size: 0.75rem;
  font-weight: 600;
  white-space: nowrap;
}

.forecast + .forecast .at-risk {
  background: #ffa51f;
  color: #33240a;
}
