.candidates { display: grid; gap: .6rem; margin: 0; padding: 0; list-style: none }
.candidates:empty { display: none }
.candidates li { display: grid; gap: .25rem; overflow-wrap: anywhere }
.candidates button { justify-content: start; min-height: 3rem }
