/* The top bar, and where the page's parts go. */
html, body { background: var(--sidebar) }
html { scrollbar-gutter: stable }

.app { max-width: 110rem; margin-inline: auto; padding: 0 1rem 2rem }
.app > main { display: grid; grid-template-columns: minmax(0, 1fr) 22.5rem; gap: 0.75rem }

.app > main > section {
  min-width: 0;
  background: var(--card);
  border: 1px solid var(--border);
  border-radius: 0.75rem;
}

.workbench { display: flex; flex-direction: column; overflow: hidden }

.top-bar { display: flex; flex-wrap: wrap; align-items: center; gap: 0.5rem 1rem; padding-block: 0.6rem }
.top-bar hgroup { display: flex; flex-wrap: wrap; align-items: center; gap: 0 0.9rem; margin-inline-end: auto }
.top-bar h1 { display: flex; align-items: center; gap: 0.35rem; margin: 0; font-size: 1.2rem }
.top-bar h1 svg { color: var(--primary-text) }
.top-bar hgroup p { margin: 0; color: var(--muted-foreground) }
.top-bar .sizes { flex-wrap: wrap; max-width: 100% }
.tools { display: flex; align-items: center; gap: 0.15rem }
.app > .alert { margin-bottom: 0.75rem }

.field { display: grid; align-content: start; gap: 0.1rem }
.field > small { margin: 0; color: var(--muted-foreground); font-size: 0.7rem; white-space: nowrap }

/* The browser's message covers what's under a form's field, so there the limits go above it. */
form .field > label { display: contents }
form .field input { order: 1 }

dialog.help { width: 52rem }
.help h2 { outline: none }
.help p { margin-block: 0.6rem }

@media (width < 62rem) {
  .app { padding-inline: 0.5rem }
  .app > main { grid-template-columns: minmax(0, 1fr) }
}
