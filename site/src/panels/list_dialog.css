textarea { height: 11rem; font-family: ui-monospace, monospace; white-space: pre }
