.stars { display: inline-flex; flex: none; }
.earned, .unearned { width: 1em; height: 1em; }
.earned { fill: #ffc933; color: #a66a00; }
.unearned { opacity: 0.25; }
