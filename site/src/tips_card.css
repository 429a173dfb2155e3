.tips li { flex-wrap: wrap; row-gap: 0.4rem }
.tips li > .rescue { flex: 1 0 100% }
