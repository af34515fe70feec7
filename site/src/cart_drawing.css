.cart { position: relative; width: 100%; max-width: 20rem; container-type: inline-size }
svg { display: block; width: 100%; height: auto }
path, circle { stroke: var(--outline); stroke-width: 1.6; stroke-linejoin: round }
.shadow { fill: #0002 }
.yellow, .hub { fill: var(--cart-yellow) }
.wheel { fill: var(--cap) }
.bag { fill: #3fa69d }
.mop { fill: #fffdf7 }
.rail, .pole { fill: none; stroke: var(--cap); stroke-width: 6; stroke-linecap: round }
.pole { stroke: #c58a4d; stroke-width: 4.5 }

.deck {
  --bottle-height: 21.5cqw;
  position: absolute;
  left: 17%;
  right: 24.5%;
  display: flex;
  justify-content: center;
  gap: 1%;
}

.top { bottom: 62% }
.bottom { bottom: 20% }
.deck > :global(svg) { flex: 0 1 auto; min-width: 0; animation: land .45s cubic-bezier(.3, 1.5, .6, 1) }

@keyframes land { from { translate: 0 -40%; opacity: 0 } }
