section { display: grid; grid-template-columns: minmax(0, 1fr); gap: 1rem }
section > :global(button) { justify-self: start }
header { display: flex; flex-wrap: wrap; gap: .25rem; align-items: center; scroll-margin-block: 5rem 16rem }
.room-name { flex: 1 1 18rem; width: auto; font-size: 1.35rem }
.spots { margin: 0; padding: 0; list-style: none; outline: none; container-type: inline-size }
.figures { display: flex; flex-wrap: wrap; gap: .5rem 1.5rem; justify-content: space-between; align-items: center }
label { display: flex; gap: .6rem; align-items: center }
