@import "stet/look";

@palette { color: #0f6e74; gray: warm }

:root {
  --gridline: color-mix(in srgb, var(--foreground) 8%, transparent);
  --highlight: light-dark(#ffe27ab0, #ffe9a640);
  --readable: light-dark(#13857f, #45c2b6);
  --unreadable: light-dark(#dc8a00, #f2b13e);
  --unserved: light-dark(#c9303c, #ff7078);
}

/* Each setting has a color of its own, by its id. */
.tone-0 { --tone: light-dark(#8a6a4f, #c9a688) }
.tone-1 { --tone: light-dark(#d0428c, #f782bd) }
.tone-2 { --tone: light-dark(#7b4fd6, #b498ff) }
.tone-3 { --tone: light-dark(#1f74d8, #6cb0ff) }
.tone-4 { --tone: light-dark(#3f8f29, #86d06c) }
.tone-5 { --tone: light-dark(#d9591c, #ff9a62) }
.tone-6 { --tone: light-dark(#0c93ad, #55d3ea) }
.tone-7 { --tone: light-dark(#8f8a00, #d6d04a) }
.tone-8 { --tone: light-dark(#a62cb8, #e58af2) }
.tone-9 { --tone: light-dark(#2e3f9e, #98a5f5) }
.tone-10 { --tone: light-dark(#8f2438, #f0a3ae) }
.tone-11 { --tone: light-dark(#56626e, #aab6c2) }

.readable { --tone: var(--readable) }
.unreadable { --tone: var(--unreadable) }
.unserved { --tone: var(--unserved) }

html, body { background: light-dark(#f6f4ef, var(--sidebar)) }

.page { display: grid; grid-template-columns: minmax(0, 1fr); gap: 1rem; max-width: 90rem; margin: 0 auto; padding: 1.25rem 1.5rem 3rem }
.masthead { display: flex; flex-wrap: wrap; align-items: center; justify-content: space-between; gap: 0.75rem }
.masthead h1 { display: flex; flex-wrap: wrap; align-items: center; gap: 0.2rem 0.6rem; font-size: 1.35rem; letter-spacing: -0.01em }

.masthead .badge { letter-spacing: normal }

.bench { display: grid; grid-template-columns: minmax(0, 1fr) 21rem; gap: 1rem }
.controls { display: grid; grid-template: auto 1fr / minmax(0, 1fr); gap: 1rem }
.toolbar { --gap: 0.4rem }
.panel {
  display: grid; grid-template-columns: minmax(0, 1fr); align-content: start; gap: 0.9rem; padding: 1.1rem 1.25rem;
  background: var(--card); border: 1px solid var(--border); border-radius: 0.9rem;
}
.panel > header { display: flex; flex-wrap: wrap; align-items: center; justify-content: space-between; gap: 0.5rem 1rem }
.panel h2 { font-size: 1rem }

dialog.paste { width: min(40rem, 100vw - 2rem); max-width: none }
.paste textarea { field-sizing: fixed; height: 12rem; font-family: var(--font-mono); white-space: pre }
.paste form > p { margin: 0 }
.paste .problems p, .paste .refusal p, .paste .told-apart { overflow-wrap: anywhere }
.paste .problems .others { max-height: 3lh; overflow-y: auto }
.replace p { margin: 0; overflow-wrap: anywhere }

@media (width < 62rem) {
  .bench { grid-template-columns: minmax(0, 1fr) }
}

@media (width < 40rem) {
  .page { padding: 1rem 0.5rem 2rem }
  .masthead { padding-inline: 0.5rem }
  .toolbar > .paste-button { flex: 1 1 40% }
  .panel { padding: 0.9rem 0.75rem }
  .people :is(th, td) { padding-inline: 0.3rem }
}
