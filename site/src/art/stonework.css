svg { display: block; width: 100%; height: auto }
path { stroke-linejoin: round }

.wall-shadow { fill: #22301c; stroke: #22301c; stroke-width: 9; opacity: 0.35 }
.joints { fill: #5a4c3d; stroke: #5a4c3d; stroke-width: 9.5 }
