.moves { display: grid; grid-template-columns: repeat(3, minmax(0, 9rem)); justify-content: center; gap: 0.6rem; border-top: 1px solid var(--border) }
legend { margin: 0 auto 0.8rem; padding-inline: 0.8rem }
button { flex-direction: column; gap: 0.2rem; height: auto; padding: 0.75rem 0; border: 1px solid #ffffff40; background: #ffffff12; font-size: 1.1rem }
button:hover:where(:not([aria-disabled="true"])) { background: #ffffff26 }
button[aria-pressed="true"] { border-color: var(--gold); background: var(--gold); color: var(--deep) }
