.weather { display: grid; gap: 0.3rem }
p { display: flex; justify-content: space-between; font-variant-numeric: tabular-nums }
