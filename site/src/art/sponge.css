.bulbs { fill: none; stroke: var(--white); stroke-width: 8; stroke-dasharray: 0 1 }
.doily { fill: #1d4a54 }
.icing { fill: #fff3e0 }
.drip { fill: #f3d9bd; stroke-width: 1.5 }
.crumb { fill: #f2cd7c }
.chocolate { fill: #6d3620; stroke: #6d3620; stroke-width: 1 }
.score { stroke: #6d362040; stroke-width: 1.2 }
.marked { fill: color-mix(in srgb, var(--costume) 55%, white) }
