.files { display: flex; flex-wrap: wrap; justify-content: space-around; padding-top: .6rem; border-top: 1px solid var(--border) }
