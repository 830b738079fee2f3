[type="range"] { flex: 1; width: 100%; min-width: 0; }
