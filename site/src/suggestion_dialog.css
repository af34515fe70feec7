.suggestions:has(article + article) { width: min(48rem, 100vw - 2rem); max-width: none }
.suggestions:has(article + article + article) { width: min(66rem, 100vw - 2rem) }
.options { display: grid; grid-template-columns: repeat(auto-fit, minmax(min(17rem, 100%), 1fr)); gap: 1.5rem; margin-top: 1rem }
article { display: flex; flex-direction: column; gap: .6rem }
.scene { display: flex; justify-content: center; padding: .6rem; border-radius: .8rem; background: var(--wall) }
.scene > :global(div) { max-width: 14rem }
h3, p { margin: 0 }
.weekly { margin-top: -.4rem; font-weight: 700 }
ul { display: grid; gap: .3rem; margin: 0; padding: 0; list-style: none }
li { display: flex; gap: .5rem; align-items: center }
li small { margin-inline-start: auto }
article button { margin-top: auto }
.unavoidable { margin-top: 1rem }
