.runner { display: block; overflow: visible; stroke: #2a2522; stroke-linejoin: round; stroke-width: 0.8; }
.paint { fill: var(--lane); }
.trim { fill: #fff6e2; }
.dark { fill: #2a2522; }
.brass { fill: var(--brass); }
.is-hidden .brass { fill: #2a252299; stroke: var(--brass); stroke-dasharray: 3 1.6; stroke-width: 1.5; }
.feeler { fill: none; stroke-width: 1.6; }
.smoke { fill: white; stroke: #8a8580; }
