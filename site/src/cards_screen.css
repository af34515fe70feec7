h2 { display: flex; gap: .45rem; align-items: center; margin: 0; font-size: 1rem }
.overview { display: grid; grid-template-columns: minmax(0, 2fr) minmax(0, 1fr); gap: 1rem }
.cautions { display: grid; gap: 1rem; overflow-wrap: anywhere }
.alarming h2 { color: var(--alarm) }

.kit {
  --bottle-height: 3.8rem;
  display: grid;
  grid-template-columns: repeat(auto-fill, minmax(min(18rem, 100%), 1fr));
  gap: .6rem 1rem;
  margin: .8rem 0 0;
  padding: 0;
  list-style: none;
}

.kit li { display: grid; grid-template-columns: 2.6rem 1fr; gap: .7rem; align-items: center }
.kit li > :global(svg) { justify-self: center }
.kit div { display: grid; line-height: 1.3 }
ul { margin: .5rem 0 0; padding-inline-start: 1.4rem }
ul:empty { display: none }
ul small { display: block }
.cautions p { margin: .4rem 0 0 }
.room-cards { display: grid; grid-template-columns: repeat(auto-fill, minmax(min(27rem, 100%), 1fr)); gap: 1rem }

@media screen and (max-width: 52rem) {
  .overview { grid-template-columns: minmax(0, 1fr) }
}

@media print {
  .button { display: none }
  .overview, .cautions, .kit, .room-cards { display: block }
  .cautions .panel { margin-top: 1rem }
  .kit li { display: inline-grid; width: min(18.5rem, 100%); padding: 0 .5rem .6rem 0; vertical-align: top }
  .room-cards { margin-top: 0; break-before: page }
  .room-cards:empty { display: none }
}
