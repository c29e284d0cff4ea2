.masthead {
  display: flex;
  align-items: center;
  justify-content: space-between;
  height: var(--masthead-height);
}

.masthead .row { flex-wrap: nowrap; gap: 0; }

h1 { margin: 0; font: 700 clamp(1.1rem, 4.6vw, 1.7rem)/1 var(--font-heading); }
h1 em { color: #a3541c; }

.leaflet { width: min(50rem, 100vw - 1.5rem); max-width: none; background: var(--paper); color: var(--ink); }
h2 { font: 700 1.5rem/1.2 var(--font-heading); }
