form > p, dl { margin: 0 }
.two-lines { overflow-wrap: anywhere }
.dismiss { display: flex; justify-content: end }
