.days { display: flex; flex-wrap: wrap; gap: 0.4rem 0.8rem }
.days label { margin: 0; gap: 0.3rem }
