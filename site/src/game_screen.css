#status { font-size: 1.1rem }
.your-move { color: var(--primary-text); font-weight: 700 }
#leg { vertical-align: middle; font-family: var(--font-sans); letter-spacing: normal }
