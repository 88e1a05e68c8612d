header { display: flex; align-items: center; justify-content: space-between; }
h2 { margin: 0; }
