@import "stet/look";

@palette { color: #f0b35c; gray: warm }

:root {
  --font-heading: "Iowan Old Style", "Palatino Linotype", Palatino, Georgia, serif;
  --radius: 12px;
  --cream: #fff4e0;
  --water: #6fe3ee;
  --gold: #ffd166;
  --panel: #2a1a26eb;
}

/* The sky and the land fill the window, each with its scenery behind it. */
.game {
  display: grid;
  grid-template: clamp(8rem, 18dvh, 13rem) 1fr / minmax(0, 1fr);
  min-height: 100dvh;
  color: var(--cream);
}

.sky, .land, .stage { position: relative; isolation: isolate }
.land { display: grid; grid-template: minmax(13rem, 1fr) auto / minmax(0, 1fr) }
canvas { position: absolute; inset: 0; width: 100%; height: 100% }
.scenery { z-index: -1 }
