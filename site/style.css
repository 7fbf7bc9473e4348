@import "stet/look";

@palette { color: #1d5fc2; gray: warm }

:root {
  --radius: 0.8rem;
  --radius-panel: 1.25rem;
  --font-size: 16px;
  --font-sans: ui-rounded, "Nunito", "Segoe UI", system-ui, "Liberation Sans", sans-serif;
  --font-heading: var(--font-sans);
  --font-story: "Iowan Old Style", Charter, Georgia, serif;

  --desk: light-dark(#f6efdf, #151311);
  --desk-line: light-dark(#e2d8bf, #47413a);
  --paper: light-dark(#fffefa, #23201c);
  --ruling: light-dark(#d3e2f3, #39445a);
  --margin-line: light-dark(#f2b3ac, #7d4a4a);
  --current-line: light-dark(#1d5fc20f, #8fb8ff17);
  --highlighter: light-dark(#ffe676, #6b5a12);
  --gold: #f0b400;
  --right: light-dark(#1c7a43, #6fd69a);
  --wrong: light-dark(#bb3526, #ff9a8c);
  --lift: 0 1px 2px #4a38101f, 0 6px 20px #4a381014;
}

/* Each answer keeps one colour throughout. "A" and "an" share theirs, since they mean the same. */
.article-a,
.article-an {
  --ink: light-dark(#a34600, #ffb877);
  --tint: light-dark(#ffe8cf, #4a3018);
}

.article-the {
  --ink: light-dark(#1553ad, #9cc4ff);
  --tint: light-dark(#dbeaff, #1f3860);
}

.article-nothing {
  --ink: light-dark(#7238ad, #d6b3ff);
  --tint: light-dark(#efe2fd, #3e2b58);
}

html,
body {
  background: var(--desk);
}

.page {
  display: grid;
  grid-template-columns: minmax(0, 1fr);
  gap: 1rem;
  max-width: 74rem;
  margin: 0 auto;
  padding: 1rem clamp(0.6rem, 2.5vw, 1.5rem) 2rem;
}

.masthead {
  display: flex;
  flex-wrap: wrap;
  align-items: center;
  justify-content: space-between;
  gap: 0.4rem 1.5rem;
  scroll-margin: 1rem;
}

.masthead h1 {
  margin: 0;
  font-size: clamp(1.3rem, 5vw, 1.8rem);
  font-weight: 800;
}

.masthead h1 span {
  color: var(--ink);
}

.help-switch {
  font-size: 0.9rem;
}

.masthead [role="tablist"] {
  margin-inline-end: auto;
  font-weight: 600;
}

[role="tabpanel"] {
  padding: 0;
}

.two-columns,
.column {
  display: grid;
  grid-template-columns: minmax(0, 1fr);
  align-items: start;
  gap: 0.8rem 1.25rem;
}

@media (width > 56rem) {
  .two-columns {
    grid-template-columns: repeat(2, minmax(0, 1fr));
  }
}

@media (width <= 56rem) {
  .masthead [role="tablist"] {
    order: 1;
    width: 100%;
  }
}

.panel {
  display: grid;
  grid-template-columns: minmax(0, 1fr);
  gap: 1rem;
  padding: clamp(0.8rem, 3vw, 1.25rem);
  border-radius: var(--radius-panel);
  background: var(--paper);
  box-shadow: var(--lift);
}

.panel :is(h2, h3, p) {
  margin: 0;
}

.panel h2 {
  font-size: 1.2rem;
  text-wrap: pretty;
}

/* Something that the coach says. */
.note {
  display: grid;
  gap: 0.5rem;
  padding: 0.8rem 1rem;
  border-radius: 1rem;
  outline: none;
  background: var(--muted);
  animation: appear 0.3s ease-out;
}

.note h3 {
  font-size: 1.15rem;
  text-wrap: pretty;
}

.note.good {
  background: light-dark(#e2f5e6, #1d3a2a);
}

.note.asking {
  background: light-dark(#fff4c7, #403814);
}

/* A button's shortcut is shown in its corner, where there's likely to be a keyboard. */
@media (hover: hover) and (width > 56rem) {
  [data-key]:enabled::before {
    content: attr(data-key) / "";
    position: absolute;
    top: 0.3rem;
    left: 0.55rem;
    font-size: 0.7rem;
    line-height: 1;
    opacity: 0.7;
  }
}

.english,
.ukrainian {
  display: block;
}

.ukrainian {
  color: light-dark(#5c564c, #bfb9ae);
  font-family: var(--font-sans);
  font-size: 0.875rem;
  font-weight: 400;
  letter-spacing: 0;
}

@keyframes appear {
  from { opacity: 0; translate: 0 0.4rem; }
}

@keyframes pop {
  from { opacity: 0; scale: 0.2; }
  70% { scale: 1.2; }
}

@media (prefers-reduced-motion: reduce) {
  *, ::before, ::after { animation: none !important; }
}
