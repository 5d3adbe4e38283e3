.changes { display: flex; flex-wrap: wrap; justify-content: end }
