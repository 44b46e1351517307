.in-all { font-size: 1.15rem; font-weight: 700 }
