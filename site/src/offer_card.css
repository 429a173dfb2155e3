.second-choice { border-style: dashed; background: none; box-shadow: none }
.second-choice h2 { color: var(--muted-foreground); font-size: 1rem }
