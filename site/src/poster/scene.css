.scene { position: absolute; bottom: 0; width: 100%; overflow: visible; }
