@import "stet/look";
@palette { color: #1f8a8a; gray: warm }

html, body { margin: 0; height: 100%; overflow: hidden; background: #b09670; }
main { position: fixed; inset: 0; }
canvas { position: absolute; width: 100%; height: 100%; touch-action: none; }
