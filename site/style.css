@import "stet/look";

@palette { color: #b8481c; gray: warm }

:root {
  --font-size: 14px;
  --font-heading: "Iowan Old Style", "Palatino Linotype", Palatino, Georgia, "Liberation Serif", serif;
  --radius: 8px;

  --paper: light-dark(#f6f0e6, #181412);
  --panel: light-dark(#fffdf9, #231e1b);
  --sunken: light-dark(#f1e9dc, #1a1614);
  --rule: light-dark(#e4d9c8, #3a322c);
  --heat: light-dark(#cf5220, #f0803f);
  --extra-heat: light-dark(#eeb25c, #b07c30);
  --wall: light-dark(#75675a, #b5a695);
  --cold: light-dark(#1d62a8, #86bdf2);
  --cold-wash: light-dark(#e3effb, #1a2c3f);
  --snug: light-dark(#37703c, #93cf94);
  --snug-wash: light-dark(#e8f2e2, #202e20);

  /* Heat that the timer gives and no clip asked for is striped, wherever it's drawn. */
  --stripes: repeating-linear-gradient(
    -45deg, var(--extra-heat) 0 3px, color-mix(in srgb, var(--extra-heat) 40%, transparent) 3px 6px);
}

@media screen { html, body { background: var(--paper) } }
h1, h2, h3 { font-family: var(--font-heading); margin: 0; letter-spacing: 0 }
h2 { font-size: 1.25rem }
p { margin: 0 }

.panel {
  background: var(--panel);
  border: 1px solid var(--rule);
  border-radius: 14px;
  min-width: 0;
}

.padded { padding: 1rem 1.15rem }

/* A heading with its buttons at the far end. */
.titled { display: flex; flex-wrap: wrap; align-items: center; justify-content: space-between; gap: 0.5rem 1rem }

.pair { display: grid; grid-template-columns: 1fr 1fr; align-items: start; gap: 0.75rem }
.pair > label { margin: 0; min-width: 0 }
