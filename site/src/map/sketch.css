.sketch { --ink: black; display: block; width: 400px; max-width: 100%; outline: 1px solid #888 }
.paving { fill: #ddd }
.kerb, .centre-line, .sides { fill: none; stroke: black; stroke-linejoin: round; vector-effect: non-scaling-stroke }
.kerb { stroke-width: 0.5 }
.centre-line { stroke-width: 0.75; stroke-dasharray: 10 3 2 3 }
.sides { stroke-width: 2 }
.north { fill: black; font-size: 12px; text-anchor: middle }
