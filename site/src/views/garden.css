.cloud { stroke: #fffaf0b0; stroke-width: 22; stroke-linecap: round }
.far-hill { fill: #c9d6b4 }
.near-hill { fill: #b3c893 }
.trunk { fill: none; stroke: #94805f; stroke-width: 8; stroke-linecap: round }
.leaves { stroke: #92b278; stroke-width: 62; stroke-linecap: round }
.apples { stroke: #dc8a68; stroke-width: 7; stroke-linecap: round }
.hedge { fill: #5d8560 }
.string { fill: none; stroke: #6f5b48; stroke-width: 1.2 }
.flag-0 { fill: #cf5548 }
.flag-1 { fill: #fffaf0 }
.flag-2 { fill: #f0bc4a }
.flag-3 { fill: #3c8f8c }
