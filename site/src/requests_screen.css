.open { display: grid; grid-template-columns: repeat(auto-fit, minmax(min(26rem, 100%), 1fr)); gap: 1rem }
.open:empty { display: none }
.settled small { overflow-wrap: anywhere }
