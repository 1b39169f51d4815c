span { display: block; grid-column: 1 / -1 }
input { display: block; max-width: none }
