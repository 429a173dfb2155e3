.weekdays { display: grid; grid-template-columns: repeat(auto-fill, minmax(8rem, 1fr)); gap: 0.6rem }
.weekdays label { margin: 0 }
.days-off-form { --gap: 0.75rem; align-items: start }
.days-off-form > button { margin-top: 1.6rem }
.picker { display: grid; gap: 0.375rem }
.picker :global(input) { width: 100%; max-width: 32rem }
