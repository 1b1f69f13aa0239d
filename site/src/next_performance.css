.halls { display: grid; grid-template-columns: repeat(3, 1fr); gap: 0.5rem }
.halls button { flex-direction: column; gap: 0; height: auto; padding: 0.55rem 0.4rem; border: 1px solid var(--border); background: none }
.halls button[aria-pressed="true"] { border-color: var(--gold); background: #ffffff14; color: var(--gold) }
.primary { width: 100%; min-height: 2.9rem; font-size: 1.05rem }
