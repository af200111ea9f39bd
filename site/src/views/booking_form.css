.days { display: grid; grid-template-columns: repeat(7, 1fr) }
.days label { display: grid; grid-template-columns: 1fr; justify-items: center; gap: 0.15rem; margin: 0 }
