.picture {
  display: block;
  width: 100%;
  height: auto;
  border-radius: var(--radius-panel) var(--radius-panel) 0 0;
}

text {
  text-anchor: middle;
  dominant-baseline: central;
}

.thing,
.name-tag > * {
  animation: pop 0.5s ease-out;
}

.tag {
  fill: #2b2320;
  font-size: 12px;
  font-weight: 600;
}

.glow {
  fill: #ffe676;
  stroke: #fff;
  stroke-width: 3;
  opacity: 0.85;
}

.glass {
  fill: #a5dcf7;
}

.place-bedroom .glass {
  fill: #171c42;
}
