@import "stet/look";

@palette { color: #e8b659; gray: cool }

:root {
  --font-heading: "Iowan Old Style", "Palatino Linotype", Palatino, Georgia, "Liberation Serif", serif;
  --radius: 10px;
  --night: #0d1726;
  --well: #09111d;
  --brass: #e8b659;
  --chalk: #eef2f8;
  --haze: #9db0c9;
  --good: #6fe3ab;
  --bad: #ff8f85;
}

body {
  background: radial-gradient(110% 90% at 68% 30%, #1b3050, var(--night) 75%) fixed var(--night);
  color: var(--chalk);
}

/* Whatever has one of these is drawn in that bead's color. */
[data-color="coral"] { color: #ff6257; }
[data-color="amber"] { color: #ffc23d; }
[data-color="lime"] { color: #b4e04a; }
[data-color="jade"] { color: #22c088; }
[data-color="sky"] { color: #3faaff; }
[data-color="violet"] { color: #a07bff; }
[data-color="rose"] { color: #ff8ccb; }
[data-color="pearl"] { color: #f3f1ec; }
