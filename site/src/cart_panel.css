.cart-panel {
  display: grid;
  grid-template-columns: 18rem minmax(0, 1fr);
  gap: 1rem 2.25rem;
  align-items: start;
  padding: 1rem 1.75rem;
  border-radius: 1.25rem;
  background: var(--wall);
}

.summary { display: grid; gap: .8rem; padding-top: .5rem }
header { display: flex; flex-wrap: wrap; gap: .6rem 1rem; justify-content: space-between; align-items: start }
hgroup { flex: 1 1 22rem }
h1 { margin: 0; font-size: clamp(1.2rem, 2.2vw, 1.65rem); font-weight: 800 }
.weekly { font-size: 1.1rem; font-weight: 700 }
.weekly, .verdict { margin: .2rem 0 0; color: var(--foreground) }

.coverage { display: flex; height: 1rem; overflow: hidden; border: 1.5px solid var(--cap); border-radius: 1rem; background: var(--card) }
.coverage span { transition: flex-grow .4s; box-shadow: 1px 0 var(--outline) }
.impossible { background: repeating-linear-gradient(135deg, var(--alarm) 0 2px, #0000 2px 6px) }

.loaded { display: flex; flex-wrap: wrap; gap: .4rem; margin: 0; padding: 0; list-style: none; outline: none }

.loaded li {
  display: flex;
  gap: .4rem;
  align-items: center;
  padding: .1rem .15rem .1rem .35rem;
  border: 1px solid var(--border);
  border-radius: 2rem;
  background: var(--card);
}

.loaded button { border-radius: 50% }

@media (max-width: 52rem) {
  .cart-panel { grid-template-columns: minmax(0, 1fr); justify-items: center; padding: 1rem }
  .summary { width: 100% }
}
