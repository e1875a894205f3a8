form, textarea { max-width: none }
form { gap: 0.75rem }
textarea { width: 100%; min-height: 4rem }
.remarks { display: grid; gap: 1rem; margin: 0; padding: 0; list-style: none }
.remarks li { display: grid; grid-template-columns: auto minmax(0, 1fr); gap: 0.75rem; margin: 0 }
.remarks p { margin: 0 }
.heading { display: flex; flex-wrap: wrap; gap: 0 0.6rem }
