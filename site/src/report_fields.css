textarea { min-height: 4.25rem }
