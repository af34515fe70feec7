.hero {
  display: grid;
  grid-template-columns: minmax(0, 5fr) minmax(0, 6fr);
  gap: 1.5rem 3rem;
  align-items: center;
  padding: 1.75rem 2.25rem;
  border-radius: 1.25rem;
  background: var(--wall);
}

.pitch { display: grid; gap: .8rem; justify-items: start }
h1 { margin: 0; font-size: clamp(1.5rem, 2.6vw, 2.15rem); line-height: 1.12; font-weight: 800 }
em { display: block; font-style: normal; color: var(--primary-text) }
p { margin: 0; max-width: 30rem }

.own { background: var(--card) }

.shelves { display: grid; gap: 1rem; container-type: inline-size }

.caption { margin-top: -.4rem; text-align: center; overflow-wrap: anywhere }

.shelf {
  --bottle-height: 12cqw;
  display: flex;
  justify-content: space-between;
  padding: 0 1cqw;
  border-bottom: .5rem solid var(--cart-yellow);
}

.place { width: auto; min-height: 0; background: none; transition: .3s; transform-origin: bottom; scale: .88 }
.place.needed { scale: 1.06 }
.narrowed .place:not(.needed, :hover) { opacity: .3; filter: grayscale(1) }

@media (max-width: 52rem) {
  .hero { grid-template-columns: minmax(0, 1fr); padding: 1.25rem }
}
