.date-impact > div { --gap: 0.4rem }
.date-impact p { margin-block: 0 }
