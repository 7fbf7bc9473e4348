.start-over {
  justify-self: start;
}
