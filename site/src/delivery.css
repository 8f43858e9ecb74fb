.delivery { gap: .25rem 1rem }
.success { --gap: .4rem }
