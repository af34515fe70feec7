input { width: 100%; min-width: 0; font-weight: 700; text-overflow: ellipsis }

input:not(:hover, :focus) {
  border-color: transparent;
  background: none;
  box-shadow: none;
  text-decoration: underline dotted var(--muted-foreground) 1px;
  text-underline-offset: .25em;
}
