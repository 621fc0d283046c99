.remark { display: grid; grid-template-columns: auto minmax(0, 1fr); gap: 0.75rem }
.remark p { margin: 0.15rem 0 0 }
form { --gap: 0.5rem }
textarea { width: 100% }
