.results { --picture-size: 3rem; display: grid; gap: .5rem; padding: 0; list-style: none }
.results li { display: flex; align-items: center; gap: .8rem; padding: .6rem .9rem }
.results div { flex: 1; min-width: 0; overflow-wrap: anywhere }
.results a { font-size: 1.1rem; font-weight: 600 }
.results small { display: block }
.place { font-size: 1.75rem }
.add { height: auto; min-height: 2.75rem; white-space: normal; overflow-wrap: anywhere }
