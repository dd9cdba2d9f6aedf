form { max-width: 32rem }
.day { display: flex; flex-wrap: wrap; align-items: center; gap: .25rem 1rem; min-height: 2.5rem }
.day > label { flex: 0 0 8rem }
.times { display: flex; flex: 0 1 19rem; flex-wrap: wrap; align-items: center; gap: .25rem .5rem }
.times input { width: auto }
