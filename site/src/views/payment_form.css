li label { display: flex; flex: 1 }
.name { flex: 1; overflow-wrap: anywhere }
.to-pay { margin: 0; text-align: end }
