@import "stet/look";

@palette { color: #ff9d76; gray: cool }

:root {
  color-scheme: dark;
  background: #06122a;
}

.sea {
  position: fixed;
  inset: 0;
  width: 100%;
  height: 100%;
  touch-action: none;
}
