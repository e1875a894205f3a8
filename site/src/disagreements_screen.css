.outcome { flex: none; max-width: 45%; text-align: end }
