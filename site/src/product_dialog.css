.front { --bottle-height: 6.5rem; display: flex; gap: 1.25rem; align-items: center; padding: .9rem 1.25rem; border-radius: .8rem; background: var(--wall) }
h2 { margin: 0 0 .2rem; font-size: 1.4rem; font-weight: 800 }
p { margin: 0 }
dl { display: grid; grid-template-columns: auto 1fr; gap: .6rem 1rem; align-items: baseline; margin: 1rem 0 0 }
dt { color: var(--muted-foreground) }
dd { margin: 0 }
ul { --swatch-size: 1rem; display: grid; grid-template-columns: repeat(auto-fill, minmax(9rem, 1fr)); gap: .25rem .5rem; margin: .35rem 0 0; padding: 0; font-size: .8rem }
ul:empty { display: none }
li { display: flex; gap: .35rem; align-items: center }
