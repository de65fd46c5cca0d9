.advice,
.refusal {
  padding-block: 7px;
  font: 1.05rem/1.35 var(--font-heading);
  text-align: center;

  @variant narrow { font-size: 0.98rem }

  @variant tight {
    padding-block: 4px;
    line-height: 1.25;
  }

  @variant short { font-size: 0.875rem }

  @variant flat {
    padding-block: 2px;
    font-size: 0.8rem;
    line-height: 1.2;
  }

  /* This is under the menu, and between the almanac and the goal. */
  @variant sideways {
    position: fixed;
    inset: 49px 192px auto;
    width: fit-content;
    margin-inline: auto;
  }
}

.advice b {
  margin-right: 6px;
  color: var(--gold);
}

.refusal { color: var(--ember) }
