h1 { font-size: 2.4rem }
.search { width: 100%; height: 3.25rem; font-size: 1.15rem }
.alert { align-items: center }
.alert p { flex: 1 1 18rem }
