.sign-off { --gap: .75rem; overflow-wrap: anywhere }
.sign-off-status { display: inline-flex; flex-wrap: wrap; align-items: baseline; gap: .1rem .5rem; white-space: normal }
