.log { max-height: 22rem; }
.log .badge { margin-inline: 0; }
