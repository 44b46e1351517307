.picture {
  width: var(--picture-size, 2.5rem);
  height: var(--picture-size, 2.5rem);
  flex: none;
  fill: none;
  stroke: light-dark(#33302a, #5a564e);
  stroke-width: 1.5;
  stroke-linecap: round;
  stroke-linejoin: round;
}

.body { fill: var(--tint) }
circle { stroke: none }
.spot-1 { fill: #e0453a }
.spot-2 { fill: #2f7fd6 }
.spot-3 { fill: #2f9e55 }

.tint-clear { --tint: #e2f3f9 }
.tint-white { --tint: #fff }
.tint-gray { --tint: #b4b9bf }
.tint-black { --tint: #2b2b2e; stroke: light-dark(#77736b, #d9d5cc) }
.tint-brown { --tint: #c08f56 }
.tint-green { --tint: #54b56d }
.tint-blue { --tint: #5b9fe8 }
.tint-red { --tint: #ea6a55 }
.tint-yellow { --tint: #f5cd47 }
.tint-mixed { --tint: #fbe08a }

/* These are the colors of Brazil's recycling bins, which every sorter knows. */
.material-plastic { --bin: #d7362b }
.material-paper { --bin: #2470c8 }
.material-metal { --bin: #e6b400 }
.material-glass { --bin: #27924b }
.material-other { --bin: #85888c }

.material { display: inline-flex; align-items: center; gap: .4em; white-space: nowrap }

.material::before {
  content: "";
  width: .7em;
  height: .7em;
  border-radius: .2em;
  background: var(--bin);
}
