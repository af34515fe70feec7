.files { display: flex; flex-wrap: wrap; justify-content: space-around; padding-top: .6rem; border-top: 1px solid var(--border) }
.unreadable { display: flex; flex-wrap: wrap; gap: .5rem 1rem; justify-content: space-between; align-items: center }
.unreadable p { margin: 0 }
