.napkin { translate: 0 27px; transition: translate 0.12s, rotate 0.12s; }
.napkin.lowered, .napkin.going { translate: 0 62px; }
.napkin.going { rotate: 16deg; }

.coming, .going { fill-opacity: 0.55; stroke-dasharray: 5 7; }
