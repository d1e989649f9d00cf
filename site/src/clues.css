.glance { stroke: #ec5c9e; stroke-width: 4; stroke-dasharray: 0 9 }
