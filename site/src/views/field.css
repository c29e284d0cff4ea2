.field {
  --hedgehog-width: min(22vw, var(--field-height) * 0.95);
  --hare-width: min(17vw, var(--field-height) * 0.66);
  --lap: 5s;
  position: relative;
  overflow-x: clip;
}

.scenery { position: absolute; width: 100%; height: 100%; }
.furrow { position: absolute; inset: 0 0 15%; width: min(100% - 1rem, 66rem); margin-inline: auto; }

.runner, .hare { position: absolute; bottom: 0; }
.runner { width: var(--hedgehog-width); height: 76%; animation: appear 0.5s; }
.runner .figure { height: 100%; }
.post-0 { left: 0; }
.post-1 { right: 0; }
.post-1 .figure { scale: -1 1; }
.post-2 { left: var(--hedgehog-width); }
.racing .post-2 { left: calc(50% - var(--hedgehog-width) / 2); }

.hare { left: 47%; width: var(--hare-width); }
.hare .figure { display: flex; }

.bubble {
  position: absolute;
  z-index: 1;
  bottom: 72%;
  left: 98%;
  width: max-content;
  max-width: 34vw;
  padding: 0.3em 0.75em;
  border-radius: 1em 1em 1em 0;
  background: var(--paper);
  box-shadow: 0 2px 6px #33231a33;
  font: italic clamp(0.8rem, 2vw, 1.05rem)/1.2 var(--font-heading);
}

.runner .bubble { bottom: 94%; left: 0; }
.post-1 .bubble { left: auto; right: 0; border-radius: 1em 1em 0; }

/* Each hedgehog calls out as the hare comes up to it. */
@media (prefers-reduced-motion: no-preference) {
  .racing .hare { animation: run var(--lap) linear infinite; }
  .racing .hare .figure { animation: bound 0.21s ease-out infinite alternate; }
  .racing .bubble { opacity: 0; animation: call var(--lap) infinite; }
  .racing .post-1 .bubble { animation-delay: calc(var(--lap) * 0.12); }
  .racing .post-2 .bubble { animation-delay: calc(var(--lap) * 0.37); }
  .racing .post-0 .bubble { animation-delay: calc(var(--lap) * 0.62); }
}

@keyframes run {
  0%, 100% { left: 47%; scale: 1 1; }
  18%, 28% { left: calc(100% - var(--hedgehog-width) - var(--hare-width)); scale: 1 1; }
  32% { left: calc(100% - var(--hedgehog-width) - var(--hare-width)); scale: -1 1; }
  68%, 78% { left: var(--hedgehog-width); scale: -1 1; }
  82% { left: var(--hedgehog-width); scale: 1 1; }
}

@keyframes bound {
  from { rotate: 8deg; }
  to { rotate: -8deg; translate: 0 -14%; }
}

@keyframes call {
  0%, 30%, 100% { opacity: 0; }
  3%, 26% { opacity: 1; }
}
