.bottle { height: var(--bottle-height, 3rem); flex: none; overflow: visible; display: block }
.body, .cap { stroke: var(--outline); stroke-width: 2; stroke-linejoin: round; fill-rule: evenodd }
.cap { fill: var(--cap) }
.shine { stroke: #fff; stroke-opacity: .55; stroke-width: 2.5; stroke-linecap: round }
.label { fill: #fffdf7; stroke: var(--outline); stroke-width: 1.5 }
text { fill: var(--ink); font-size: 14px; font-weight: 800; text-anchor: middle }

.dot {
  display: inline-grid;
  flex: none;
  place-items: center;
  width: 1.6em;
  height: 1.6em;
  border-radius: 50%;
  box-shadow: inset 0 0 0 1px #0005;
  color: var(--ink);
  font-size: .85em;
  font-weight: 800;
  line-height: 1;
  print-color-adjust: exact;
}
