.choice-effect > div { --gap: 0.4rem }
.choice-effect p { margin-block: 0 }
