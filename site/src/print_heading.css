header { display: flex; gap: 1rem; justify-content: space-between; align-items: center; overflow-wrap: anywhere }
header button { flex: none }
h1 { font-weight: 800 }

@media print {
  header button { display: none }
}
