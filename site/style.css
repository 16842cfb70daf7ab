@import "stet/look";

@palette { color: #f0b35c; gray: warm }

:root {
  --font-heading: "Iowan Old Style", "Palatino Linotype", Palatino, Georgia, serif;
  --radius: 12px;
  --cream: #fff4e0;
  --water: #6fe3ee;
  --gold: #ffd166;
  --panel: #2a1a26eb;
}

/* The sky and the land fill the window, each with its scenery behind it. */
.game {
  display: grid;
  grid-template: minmax(clamp(8rem, 18dvh, 13rem), auto) 1fr / minmax(0, 1fr);
  min-height: 100dvh;
  color: var(--cream);
}

.sky, .land, .stage { position: relative; isolation: isolate }
.land { display: grid; grid-template: minmax(13rem, 1fr) auto / minmax(0, 1fr) }
canvas { position: absolute; inset: 0; width: 100%; height: 100% }
#desert { touch-action: none; -webkit-tap-highlight-color: transparent }
h2, h3 { font-family: var(--font-heading); letter-spacing: 0 }
.scenery { z-index: -1 }

.sky {
  display: grid;
  grid-template: "titles gauges tools" / 1fr auto 1fr;
  align-items: center;
  align-content: start;
  gap: 0.4rem 1rem;
  padding: 1.1rem 1.6rem 0;
}

.traveling :is(.stage, .panel, .gauges, .titles h2) { visibility: hidden }
.waiting { position: absolute; inset: 35% 0 auto; text-align: center; font: 2rem var(--font-heading); text-shadow: 0 2px 12px #2a1028; animation: waver 0.9s infinite alternate }
@keyframes waver { to { opacity: 0.5 } }

.titles { grid-area: titles }
.titles h1 { margin: 0; font: 600 0.75rem var(--font-sans); letter-spacing: 0.2em; text-transform: uppercase; color: var(--gold) }
.titles h2 { margin: 0.15rem 0 0; font-size: clamp(1.15rem, 2.4vw, 2rem); font-weight: 500; line-height: 1.15 }
.titles small { display: block; margin-top: 0.15rem; font: 0.8rem var(--font-sans); color: inherit; opacity: 0.85 }

.gauges { grid-area: gauges; display: grid; justify-items: center; gap: 0.4rem }
.taken { margin: 0; font-size: 0.8rem; line-height: 1.1; white-space: nowrap }

:is(button, .button):not(.primary, .plain) { color: var(--cream); background: #ffffff14; border-color: #ffffff30 }
:is(button, .button):not(.primary, .plain, :disabled):hover { background: #ffffff2c }
button { touch-action: manipulation }

/* A notice mustn't cover the panel's buttons. */
.toasts { --toasts-inset: auto 1rem 7.5rem auto; overflow-wrap: anywhere }

@media (width < 40rem) {
  .sky { grid-template: "titles tools" "gauges gauges" / 1fr auto; column-gap: 0.4rem; padding: 0.75rem 0.8rem 0 }
  .titles h1 { font-size: 0.65rem; letter-spacing: 0.12em }
  .gauges { display: flex; justify-content: space-between }
  .taken { display: grid; place-content: center; flex: 0 0 4.4rem; border-radius: 1.1rem; background: var(--panel); text-align: center }
}

/* On a phone that's held sideways, the panel goes beside the desert. */
@media (height < 32rem) and (width >= 40rem) {
  .game { grid-template-rows: auto 1fr }
  .sky { padding: 0.4rem 1rem 0.6rem }
  .titles h1 { font-size: 0.65rem }
  .land { grid-template: minmax(12rem, 1fr) / minmax(0, 1fr) 21rem }
  .toasts { --toasts-inset: auto auto 1rem 1rem }
}
