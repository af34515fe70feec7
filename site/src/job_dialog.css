h2 { overflow-wrap: anywhere }
h3 { margin: 1rem 0 .3rem; font-size: .95rem }
ul { --bottle-height: 2.3rem; margin: 0; padding: 0; list-style: none }
li { display: grid; grid-template-columns: 1.7rem 1fr auto; gap: .7rem; align-items: center; padding-block: .25rem }
li > :first-child { justify-self: center }
li div { display: grid; line-height: 1.25 }
.title, .on-cart { display: flex; gap: .15rem .5rem; align-items: center }
.title { flex-wrap: wrap }
:is(.unsafe, .unsuited) small { color: var(--alarm) }

@media (max-width: 30rem) {
  .on-cart { flex-direction: column; align-items: end }
}
