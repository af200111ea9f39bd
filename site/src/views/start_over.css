ol { display: grid; gap: 0.4rem; margin: 0.8rem 0; padding-left: 1.3rem }
