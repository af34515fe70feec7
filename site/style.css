@import "stet/look";

@palette { color: #0b7a75 }

:root {
  --radius: .6rem;
  --font-heading: ui-rounded, "Avenir Next", "Segoe UI", system-ui, sans-serif;
  --ink: #15302f;
  --outline: light-dark(#15302f, #0a1615);
  --cap: light-dark(#274b49, #5d8582);
  --cart-yellow: #f7c21b;
  --alarm: light-dark(#b92d27, #ff948c);
  --tint: light-dark(#eef8f5, #142625);

  /* A wall of pale green tiles. */
  --joint: light-dark(#ffffff80, #ffffff09);
  --wall:
    linear-gradient(var(--joint) 2px, transparent 0) 0 -1px / 2.75rem 2.75rem,
    linear-gradient(90deg, var(--joint) 2px, transparent 0) -1px 0 / 2.75rem 2.75rem,
    light-dark(#e1f3ee, #15302e);
}

.brand { --bottle-height: 1.9rem; font-weight: 800 }

.tools { --gap: .15rem; flex-wrap: nowrap }
.shell > header { padding-inline: max(clamp(.75rem, 2vw, 1.5rem), 50vw - 42.5rem) }

.shell > main {
  display: grid;
  grid-template-columns: minmax(0, 1fr);
  gap: 1.5rem;
  align-content: start;
  width: 100%;
  max-width: 88rem;
  margin-inline: auto;
  padding: clamp(.75rem, 2vw, 1.5rem);
}

.panel { padding: clamp(.8rem, 2vw, 1.25rem); border: 1px solid var(--border); border-radius: 1rem; background: var(--card) }

.toast { overflow-wrap: anywhere }

/* Where a grid or a flex box runs over the end of a sheet, Chromium can lose part of it, or print
   what follows on top. So on paper, whatever may run on is a plain block, and the rows in it are
   kept whole. */
@media print {
  .tools { display: none }
  .shell > main { display: block; padding-bottom: 0 }
  .shell > main > * + * { margin-top: 1.5rem }
  h2 { break-after: avoid }
  li, tr { break-inside: avoid }
}

@media (prefers-reduced-motion: reduce) {
  * { animation: none !important; transition: none !important }
}
