.tassel { fill: none; opacity: 0.25; }
.earned { opacity: 1; }
.earned.solved { fill: #f6b93b; }
.earned.short { fill: #35b5ac; }
.earned.quick { fill: #e8508f; }
