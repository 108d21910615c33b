.track { position: relative; overflow-anchor: none; }
.mark { position: absolute; }
.pinned { position: sticky; top: 0; }
