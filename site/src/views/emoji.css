.several {
  display: inline-grid;
  grid-template-columns: auto auto;
  justify-items: center;
  font-size: 0.5em;
  line-height: 1.1;
  vertical-align: middle;
}

.several > :first-child {
  grid-column: 1 / -1;
}

/* As large as an emoji, and as far below the line. */
.inline {
  display: inline-block;
  width: 1.2em;
  height: 1.2em;
  margin-block: -0.1em;
  vertical-align: -0.15em;
}
