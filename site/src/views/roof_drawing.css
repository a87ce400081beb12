svg { display: block; width: 100%; border-radius: 4px; border-bottom: 4px solid var(--gutter); box-shadow: 0 6px 14px -6px #0006 }

.sheeting { fill: var(--roof) }
.rib { stroke: #00000014; stroke-width: 45 }
.spare { fill: #ffffff30; stroke: #8a8478; stroke-width: 22; stroke-dasharray: 90 70 }
.module { fill: #17365e; stroke: #b9c6d6; stroke-width: 28 }
.failing .module { fill: #7d1f27; stroke: #f3b5b5 }
.wire { stroke: var(--wire); stroke-width: 55 }

circle { fill: var(--wire) }
text { fill: #10233d; font-size: 340px; font-weight: 700; text-anchor: middle; dominant-baseline: central }
