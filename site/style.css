@import "stet/look";
@palette { color: #f59a3c; gray: warm }

html, body { margin: 0; height: 100%; overflow: hidden; background: #05060f; }
canvas { position: fixed; inset: 0; width: 100%; height: 100%; touch-action: none; }
.notice { position: fixed; inset: 45% 1rem auto; text-align: center; }
