.notebook { display: grid; grid-template-columns: repeat(auto-fit, minmax(7.5rem, 1fr)); gap: 0.5rem; padding: 0; list-style: none }
li { margin: 0; padding: 0.6rem 0.7rem; border: 1px solid var(--border); border-radius: var(--radius) }
li[aria-current] { border-color: var(--primary-text) }
small { color: var(--muted-foreground) }
.ahead { border-style: dashed }
.noted-reading { margin: 0.3rem -0.3rem 0; padding: 0.1rem 0.3rem; border-radius: 5px; background: var(--gold); color: var(--deep); font-size: 0.85rem }
.noted-tracked { margin: 0.3rem -0.3rem 0; padding: 0.1rem 0.3rem; border: 1px dashed light-dark(#b07d1a, var(--gold)); border-radius: 5px; font-size: 0.85rem }
.noted-tracked span { display: inline-block }
li p { margin: 0 }
