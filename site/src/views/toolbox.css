.toolbox { display: flex; flex-wrap: wrap; align-items: center; gap: 0.4rem 0.5rem; max-width: 27rem; }
.tools { display: flex; flex: 1 1 auto; gap: 2px; }

.tools button {
  display: grid;
  flex: 1;
  place-content: center;
  justify-items: center;
  min-width: 2.75rem;
  height: 2.75rem;
  gap: 0;
  padding: 0;
  border-radius: 10px;
  font-size: 0.8rem;
  line-height: 1.25;
}

.toolbox .tools button:not([aria-pressed="true"]) { box-shadow: inset 0 0 0 1px #d9c39b; }
.tool { background: var(--paper); }
.tool :global(svg) { color: var(--coat); }
.tool[aria-pressed="true"] { background: var(--ink); color: var(--paper); }
.tool[aria-pressed="true"] :global(svg) { color: color-mix(in srgb, var(--coat), white 40%); }

.reckoning { display: flex; flex: 1 1 100%; align-items: center; justify-content: space-between; gap: 0.5rem; }
.reckoning p { margin: 0; font-size: 0.9rem; font-weight: 600; line-height: 1.25; }
.reckoning button { flex: none; height: 2.5rem; min-height: 0; padding-inline: 0.7rem; }
.counts span { white-space: nowrap; }
.scattered { color: var(--alarm); }
