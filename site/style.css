@import "stet/look";

@palette { color: #a8432c; gray: warm }

/* An atlas is printed on paper, so the page stays light on any device. */
:root {
  color-scheme: light;
  --paper: #fbf7ea;
  --ink: #3b3326;
  --road: #fffefa;
  --odd: #b44a30;
  --even: #38678c;
  --highlight: #ffd866;
  --font-heading: "Iowan Old Style", "Palatino Linotype", Palatino, Georgia, "Liberation Serif", serif;
  --font-sans: "Helvetica Neue", Arial, "Liberation Sans", sans-serif;
  --radius: 6px;
}
