header { display: flex; align-items: center; justify-content: space-between; gap: 0.6rem }
.progress { display: grid; gap: 0.5rem; overflow-wrap: anywhere }
