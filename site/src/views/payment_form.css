li label, .name { flex: 1 }
.name { overflow-wrap: anywhere }
.to-pay { margin: 0; text-align: end }
