.uses { margin: 0; padding: 0; border: 0; font-size: .85rem }
summary { padding-block: .2rem; color: var(--muted-foreground); font-weight: 400 }
summary:hover { color: var(--foreground) }
.brief { white-space: nowrap }
.job-use { display: flex; flex-wrap: wrap; gap: .2rem .9rem; align-items: center; margin-block: .35rem }
strong { flex: 0 0 6.5rem }
label { display: flex; gap: .4rem; align-items: center; font-size: inherit; font-weight: 400 }
label > .times { width: 3rem }

@container (max-width: 28rem) {
  strong { flex-basis: 100% }
}
