.working { max-width: 27rem; margin: 0; }
figcaption { margin: 0 0 0.4rem; color: var(--faded-ink); }

ol {
  display: grid;
  grid-template-columns: repeat(6, 1fr);
  gap: 0.3rem;
  margin: 0;
  padding: 0;
  list-style: none;
}

li {
  margin: 0;
  padding: 0.35rem 0 0.2rem;
  border-radius: 10px;
  background: #fffaf099;
  font-size: 0.85rem;
  text-align: center;
  animation: appear 0.3s backwards;
}

li.best { background: var(--paper); box-shadow: 0 0 0 2px var(--ink); font-weight: 700; }

.count { line-height: 1.2; }
.pose { color: var(--faded-ink); font-size: 0.7rem; font-weight: 400; line-height: 1.1; }

svg { display: block; width: calc(100% - 1.2rem); margin-inline: auto; }
path { fill: var(--coat); }

/* In a short window, a second row would push the field off the screen. */
@media (min-width: 1000px) and (max-height: 780px) {
  .working { max-width: none; }
  ol { grid-template-columns: repeat(12, 1fr); }
  li { padding-top: 0.25rem; }
  svg { width: calc(100% - 0.3rem); }
}
