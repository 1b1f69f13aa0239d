.trio { --size: clamp(4.2rem, 12vw, 6rem); --rise: calc(var(--size) * 0.42); display: grid; grid-template-columns: repeat(3, minmax(0, 1fr)) }
figure { display: grid; grid-template-rows: auto 1fr; margin: 0; min-width: 0 }

/* Three lines of a staff, one for each height that a face can be at. */
.lane {
  padding-block: var(--rise);
  background: repeating-linear-gradient(#ffffff2e 0 1px, transparent 1px var(--rise)) 0 calc(var(--size) / 3) / 100% calc(var(--rise) * 2 + 1px) no-repeat;
}

svg { display: block; width: var(--size); margin-inline: auto }
.higher svg { translate: 0 calc(-1 * var(--rise)) }
.lower svg { translate: 0 var(--rise) }
figcaption { align-self: end; min-width: 0; text-align: center; font-size: 1rem }
span { display: block; overflow-wrap: anywhere; color: var(--muted-foreground) }
strong { display: block; color: var(--foreground); font: 600 1.6rem var(--font-heading) }

@media (prefers-reduced-motion: no-preference) {
  svg { transition: translate 0.7s ease-in-out; animation: sway 3s ease-in-out infinite alternate }
  figure:nth-child(2) svg { animation-delay: -1s }
  figure:nth-child(3) svg { animation-delay: -2s }
}

@keyframes sway { from { rotate: -2.5deg } to { rotate: 2.5deg } }
