@import "stet/look";
@palette { color: #1f8a8a; gray: warm }

html, body { margin: 0; height: 100%; overflow: hidden; background: #b09670; }
main { position: fixed; inset: 0; }
canvas { position: absolute; width: 100%; height: 100%; touch-action: none; }

.panel {
  position: absolute;
  border-radius: 12px;
  color: #3a2d1c;
  background: #fff8eaf2;
  box-shadow: 0 2px 12px #2b1d0a40;
  font-size: 0.875rem;
  font-variant-numeric: tabular-nums;
}
.panel :is(h1, h2) { margin: 0; font: italic 600 1.15rem/1.4 Georgia, serif; }
.panel p { margin: 0; }
.panel details, .panel summary { margin: 0; padding: 0; border: 0; font-weight: inherit; }
.panel dl { display: grid; grid-template-columns: 1fr auto; align-items: baseline; gap: 0; margin: 0.4rem 0 0; }
.panel dd { margin: 0; text-align: end; }
.panel .total { border-top: 1px solid #3a2d1c40; font-weight: 600; }

.heading { top: 0.75rem; left: 0.75rem; width: 18.5rem; padding: 0.6rem 0.9rem; }
.heading .moves { display: flex; align-items: center; justify-content: space-between; gap: 0.25rem; }
.heading .moves button { flex: none; }
.heading details[open] + .moves { margin-top: 0.5rem; }

.portrait { top: 0.75rem; right: 0.75rem; width: 15rem; padding: 0.6rem 0.9rem; }
.portrait button.icon { position: absolute; top: 0.4rem; right: 0.4rem; }
.portrait .brush { width: 100%; margin-top: 0.4rem; }

.hint { bottom: 3.6rem; left: 50%; translate: -50%; width: max-content; max-width: 90vw; padding: 0.3rem 0.8rem; text-align: center; pointer-events: none; }
main:has(.portrait) .hint { display: none; }
.hint .keys { display: block; }
@media (pointer: coarse) { .hint .keys { display: none; } }

.toolbar { bottom: 0.5rem; left: 50%; translate: -50%; display: flex; gap: 2px; padding: 4px; white-space: nowrap; }
.toolbar [aria-pressed="true"] { color: white; background: #17727a; }

@media (max-width: 40rem) {
  .toolbar { bottom: 3.75rem; }
  .hint, .portrait { top: auto; bottom: 7.5rem; }
  .portrait { max-height: calc(100% - 7.5rem); overflow-y: auto; }
}
