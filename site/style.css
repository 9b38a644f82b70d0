@import "stet/look";

@palette { color: #a8551c; gray: warm }

:root {
  --radius: 12px;
  --font-heading: "Iowan Old Style", "Palatino Linotype", Palatino, Georgia, serif;
  --picture-height: 19rem;

  /* The pictures are of real things, so they keep their colors in the dark. */
  --ink: #35261a;
  --pulp: #d5c7b0;
  --pulp-dark: #b9a88c;
  --pulp-light: #e6dbc8;
}
