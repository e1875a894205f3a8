textarea { min-height: 3.25rem }
