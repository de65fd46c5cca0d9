.note {
  max-width: 680px;
  padding-block: 8px;
  background: rgb(251 243 220 / 0.95);
  color: #2c2414;
  font-size: 0.85rem;
  line-height: 1.35;
  text-align: center;

  @variant narrow { font-size: 0.8rem }

  /* The widest of the systems' own fonts would take a line or two more than there's room for. */
  @variant tight {
    max-width: 960px;
    padding-block: 4px;
    font-family: Arial, "Liberation Sans", sans-serif;
    line-height: 1.25;
  }

  @variant short {
    padding-inline: 8px;
    font-size: 0.8rem;
  }

  @variant flat {
    padding-block: 2px;
    line-height: 1.2;
  }
}

/* A short window has one paragraph under the title, and a flat one runs the title into that. */
.note strong {
  @variant short { display: block }

  @variant flat {
    display: inline;
    margin-right: 4px;
  }
}

.note p {
  max-width: none;
  margin: 0;

  @variant short { display: inline }
}

@variant short {
  .note p::before { content: " " }
}

.danger-ahead {
  color: #b02a16;
  font-weight: 600;
}

.danger-ahead.amber { color: #8a5200 }
