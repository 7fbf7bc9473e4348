.several {
  display: inline-grid;
  grid-template-columns: auto auto;
  justify-items: center;
  font-size: 0.5em;
  line-height: 1.1;
  vertical-align: middle;
}

.several > :first-child {
  grid-column: 1 / -1;
}
