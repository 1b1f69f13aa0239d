@import "stet/look";

@palette { color: #1c5a85 }

:root {
  --font-heading: "Iowan Old Style", "Palatino Linotype", Palatino, Georgia, "Liberation Serif", serif;
  --font-size: 15px;
  --radius: 10px;
  --deep: #081a2c;
  --gold: #f2c879;
}

h1 { font-size: 2.1rem; overflow-wrap: anywhere }
hgroup { overflow-wrap: anywhere }
h2 { font-family: var(--font-heading); font-size: 1.4rem }
.card.stack { --gap: 0.7rem }
.brand { font-family: var(--font-heading); font-size: 1.2rem }
.eyebrow { color: var(--gold); font: 600 0.85rem var(--font-sans); letter-spacing: 0.12em; text-transform: uppercase }
.centered { align-items: center; justify-items: center; text-align: center }
.centered > button, p.centered { margin-inline: auto }
.invitation-code { margin-inline-end: auto; font: 600 1.35rem ui-monospace, monospace; letter-spacing: 0.12em }
.halves { display: grid; grid-template-columns: repeat(auto-fit, minmax(min(22rem, 100%), 1fr)); gap: 1.25rem; align-items: start }
.with-aside { display: grid; grid-template-columns: minmax(0, 1fr); gap: 1.25rem }
@media (min-width: 56rem) { .with-aside { grid-template-columns: minmax(0, 1fr) 23rem } }

/* The choir always sings under water, whether the page is light or dark. */
.depths {
  --primary: var(--gold);
  --primary-foreground: var(--deep);
  --muted-foreground: #b0c6d8;
  --border: #ffffff26;
  padding: clamp(1rem, 3vw, 2rem);
  border-radius: 1.1rem;
  color: var(--foreground);
  background: radial-gradient(90% 60% at 50% -10%, #3f8fb566, transparent), linear-gradient(#11395a, var(--deep));
}
.depths .step-away { justify-content: center }

/* Each place in the ring has a color, which is far in hue from those beside it. */
[class*="voice-"] { --voice: oklch(0.72 0.14 var(--hue)) }
.voice-0 { --hue: 30 }
.voice-1 { --hue: 180 }
.voice-2 { --hue: 300 }
.voice-3 { --hue: 120 }
.voice-4 { --hue: 240 }
.voice-5 { --hue: 70 }
.voice-6 { --hue: 335 }
.voice-7 { --hue: 150 }
.voice-8 { --hue: 270 }
.voice-9 { --hue: 95 }
.voice-10 { --hue: 0 }
.voice-11 { --hue: 210 }
.swatch { display: inline-block; flex: none; width: 0.75rem; height: 0.75rem; border-radius: 50%; background: var(--voice) }

.welcome { align-items: center; align-content: center; min-height: 85dvh }
.sign-in { width: 100%; max-width: 24rem; margin-inline: auto }
.signed-out { visibility: hidden }
.sign-in-again { width: 26rem; border: 0; background: none; box-shadow: none }
.sign-in-again[open] { display: grid; gap: 1rem }
.sign-in-again > .row { order: -1 }
.sign-in-again::backdrop { background: var(--background) }
fieldset[name=code] { display: contents }
.choir-list a { font: 600 1.3rem var(--font-heading) }
td.origins { white-space: pre-line }
