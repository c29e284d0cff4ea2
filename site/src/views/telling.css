.telling { grid-area: telling; display: grid; align-content: start; gap: 0.9rem; padding-bottom: 0.75rem; }

.status-text { font: 1.2rem/1.35 var(--font-heading); }
h3 { margin-bottom: 0.2rem; color: var(--alarm); font: 700 1.5rem/1.2 var(--font-heading); }
h3.won { color: var(--primary-text); }
.remark { margin-top: 0.5rem; color: #8f4715; font-style: italic; }

.notice {
  display: flex;
  align-items: center;
  justify-content: space-between;
  max-width: 27rem;
  gap: 0.25rem;
  padding: 0.25rem 0.25rem 0.25rem 0.75rem;
  border-radius: var(--radius);
  background: var(--ink);
  color: var(--paper);
  font-size: 0.875rem;
  line-height: 1.25;
}

.notice :global(button) { flex: none; background: none; color: inherit; text-decoration: underline; }

.advice { max-width: 27rem; color: var(--faded-ink); }

.story {
  max-width: 27rem;
  margin-top: 0.75rem;
  padding-top: 1.25rem;
  border-top: 1px solid #d9c39b;
  color: var(--faded-ink);
  font: italic 1.2rem/1.45 var(--font-heading);
}

.story::first-letter { color: #a3541c; font-size: 1.7em; font-weight: 700; line-height: 1; }

.tally { display: flex; gap: 1rem; margin: 0; padding: 0; list-style: none; font-weight: 600; }
.tally li { display: flex; align-items: center; gap: 0.4rem; margin: 0; }
.tally .whole { --coat: var(--bark); }

.tally li::before {
  content: "";
  width: 1rem;
  height: 0.87rem;
  background: var(--coat);
  clip-path: polygon(50% 0, 100% 100%, 0 100%);
}

.row button { min-height: 2.75rem; padding-inline: 1rem; }

/* These wrap in their own column, so that neither ever comes under a pointer that was on Undo. */
.ways-on { flex: 1; min-width: 0; }
#undo:has(+ .ways-on) { align-self: start; margin-right: 0.25rem; }

.replay { display: flex; align-items: center; gap: 0.5rem; max-width: 27rem; }
.replay input { flex: 1; min-width: 0; }

@media (max-width: 720px), (max-height: 700px) {
  .telling { gap: 0.7rem; }
  .status-text, .story { font-size: 1.05rem; }
}

/* Elsewhere the tools come first, so that they show with the board. */
@media (min-width: 721px) and (min-height: 600px) and (min-aspect-ratio: 1) {
  .status-text { order: -1; }
}
