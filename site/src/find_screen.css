h1 { overflow-wrap: anywhere }
h1 :global(.kind) { font-size: 1.1rem }
.notes { max-width: 42rem; white-space: pre-wrap; overflow-wrap: anywhere }
