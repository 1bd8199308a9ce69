.scene { position: absolute; bottom: 0; width: 100%; overflow: visible; }
.spotlight { fill: #fff6cf; stroke: none; opacity: 0.45; transition: translate 0.3s; }
