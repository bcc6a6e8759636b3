@import "stet/look";

@palette { color: #1f6f5c; gray: cool; buttons: ink }

:root { --asphalt: #242b31; }

/* Red, amber and green belong to the signals, so no mode has one of those colors. */
.mode-car { --mode: light-dark(#1d5fb8, #8cbcff); }
.mode-tram { --mode: light-dark(#9130ad, #e3a1f7); }
.mode-bicycle { --mode: light-dark(#08727f, #5fe0e8); }
.mode-walking { --mode: light-dark(#6b5a3a, #f3e9d2); }
