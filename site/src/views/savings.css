.savings { display: flex; flex-wrap: wrap; align-items: center; gap: 0.3rem 0.7rem; margin: 0.4rem 0 0.2rem }
label { display: flex; align-items: center; gap: 0.4rem; margin: 0; font-size: 0.8rem; font-weight: 400; white-space: nowrap }
[role=status] { flex-basis: 100%; font-size: 0.85rem; font-weight: 600 }
select { width: auto; min-width: 0 }

@media print { .savings { display: none } }
