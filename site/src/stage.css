/* Hearing and choosing share one backdrop. The fork is between them on a phone, and otherwise beside it. */
.stage { row-gap: 0 }
.backdrop { grid-area: 1 / 1 / 4 }
.hearing { grid-area: 1 / 1; padding-bottom: 0.75rem; background: none }
.tuning { grid-area: 2 / 1; padding-inline: clamp(1rem, 3vw, 2rem) }
.choosing { grid-area: 3 / 1; padding-top: 0.75rem; background: none }
.waiting { grid-area: 4 / 1; margin-top: 1.25rem }

@media (min-width: 56rem) {
  .stage { grid-template-rows: auto auto 1fr }
  .hearing { grid-area: 1 / 1 / 3 }
  .tuning { grid-area: 1 / 2; padding: 0 }
  .waiting { grid-area: 2 / 2 / 4 }
}

.lyric { margin-top: 0.4rem; color: var(--foreground); font: italic clamp(1.15rem, 2.6vw, 1.7rem) var(--font-heading) }

@media (prefers-reduced-motion: no-preference) { .lyric { animation: surface 0.9s ease-out } }
@keyframes surface { from { opacity: 0; translate: 0 0.8rem } }
