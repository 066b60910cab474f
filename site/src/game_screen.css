#status { font-size: 1.1rem }
.your-move { color: var(--primary-text); font-weight: 700 }
