.you { font-weight: 700 }
