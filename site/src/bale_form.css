.heap { display: grid; gap: .4rem; margin: 0; padding: 0; list-style: none }
.heap li, .leavers label { display: flex; align-items: center; gap: .6rem; font-weight: 500 }
.leavers { display: grid; gap: .4rem }
.leavers input { width: 1.5rem; height: 1.5rem; flex: none; margin: 0 }
