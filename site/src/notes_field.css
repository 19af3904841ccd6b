textarea { min-height: 3rem }
