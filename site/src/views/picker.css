.tale, .rematches { display: grid; gap: 0.5rem; }
.tale { grid-template-columns: repeat(auto-fill, minmax(max(5.5rem, 15%), 1fr)); }
.rematches { grid-template-columns: repeat(auto-fill, minmax(4rem, 1fr)); }

.race {
  position: relative;
  display: grid;
  align-content: start;
  justify-items: center;
  gap: 0.4rem;
  padding: 0.75rem 0.25rem;
  border-radius: var(--radius);
  background: #f5ead3;
  font-size: 0.8rem;
  line-height: 1.25;
  text-align: center;
}

.race.won { background: #e3edd2; }
.race:hover { background: #efdcb6; }
.race[aria-current] { box-shadow: inset 0 0 0 2px var(--ink); }

.thumbnail { width: 4.5rem; height: 4.5rem; }
.rematches .thumbnail { width: 3rem; height: 3rem; }
.thumbnail path { fill: var(--coat, var(--bark)); }
.prize { position: absolute; top: 3px; right: 3px; color: var(--primary-text); line-height: 0; }
.begun { position: absolute; top: 3px; left: 3px; color: #a3541c; line-height: 0; }
