.weather { display: grid; gap: 0.3rem }
p { display: flex; flex-wrap: wrap; column-gap: 0.5rem; justify-content: space-between; font-variant-numeric: tabular-nums }
