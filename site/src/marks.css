.pips { display: inline-flex; flex: none; align-items: end; gap: 1.5px; height: 0.8em }
.pips i { width: 3px; border-radius: 1px; background: currentColor; opacity: 0.2 }
.pips .filled { opacity: 0.85 }
.rating { display: inline-flex; align-items: center; gap: 0.45rem }
.rating .pips { min-width: 17px }
.ratings { display: grid; grid-template-columns: repeat(auto-fit, minmax(8.5rem, 1fr)); gap: 0.75rem 1rem; margin: 0 }
.ratings dd { margin: 0.15rem 0 0 }
