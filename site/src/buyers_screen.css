.buyer { --gap: .6rem; display: flex; flex-direction: column }
.buyer h2 { overflow-wrap: anywhere }
.grades { flex: 1 }
progress { width: 100% }
