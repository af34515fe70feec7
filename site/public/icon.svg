<svg xmlns="http://www.w3.org/2000/svg" viewBox="-26 4 98 98" stroke="#15302f" stroke-width="4" stroke-linejoin="round">
  <path fill="#45d0d0" d="M17 30h11v8q0 6 7 15q5 7 5 15v24q0 7-7 7H11q-7 0-7-7V68q0-9 7-17q6-7 6-13z"/>
  <path fill="#f7c21b" d="M1 9h27q9 0 11 11l-10 1v10H16V21l-3-2-5 12-3-1 3-13H1z"/>
</svg>
