.steady { display: grid; align-items: center }
.steady > span, .steady::after { grid-area: 1 / 1 }
.steady::after { content: attr(data-longest); visibility: hidden }
