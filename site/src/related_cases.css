/* A response goes under its case if there isn't room beside it. */
li { flex-wrap: wrap }
li > div { flex: 1 1 9rem }
li > strong { max-width: 100% }
