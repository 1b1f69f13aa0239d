hgroup h2 { font-size: clamp(1.8rem, 4vw, 2.6rem) }
.won { color: var(--gold) }
.followable { justify-content: center }
.followable button { border: 1px solid var(--border); border-radius: 2rem; background: none }
.followable button[aria-pressed="true"] { border-color: var(--voice); background: #ffffff1f }
.encore { align-self: start; padding: 1.25rem }
.summary { text-wrap: balance }

/* The table turns into cards below about 48rem, so the encore is narrow, and goes under it sooner. */
.with-aside { grid-template-columns: minmax(0, 1fr) 21rem }
@media (max-width: 76rem) { .with-aside { grid-template-columns: minmax(0, 1fr) } }
