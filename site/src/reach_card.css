.count { color: var(--muted-foreground) }
.count strong { color: var(--foreground); font: 600 3.2rem / 1 var(--font-heading) }

i { flex: none; width: 0.85rem; height: 0.85rem; border-radius: 50% }
.unserved { background: var(--unserved) }
.once { background: var(--served) }
.more { box-shadow: inset 0 0 0 1.5px var(--input) }

.dots { display: flex; flex-wrap: wrap; gap: 0.3rem }
.crowd { display: flex }
.crowd i { width: 0; border-radius: 0 }

ul { margin: 0; padding: 0; font-size: 0.9rem }
li { display: flex; align-items: center; gap: 0.5rem; padding-block: 0.15rem }
li b { margin-inline-start: auto }
