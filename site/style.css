@import "stet/look";

@palette { color: #ff9d76; gray: cool }

:root {
  --font-heading: "Iowan Old Style", "Palatino Linotype", Palatino, Georgia, serif;
  --radius: 14px;
  --ink: #eaf4ff;
  --faint-ink: #b4cbe0;
  --coral: #ffab80;
  --morsel: #96ffd6;
  --manta: #60d6ff;
  --glass: rgb(5 16 38 / 0.88);
  color-scheme: dark;
}

/* Stet's widgets take their surfaces from these. */
.dark {
  --background: #06122a;
  --card: #0a1c3a;
  --popover: #0a1c3a;
  --secondary: #24426c;
  --muted: #1c365c;
  --accent: #24426c;
  --border: #24426c;
  --muted-foreground: #b4cbe0;
}

body {
  background: #06122a;
  color: var(--ink);
}

h1, h2 {
  font-weight: 500;
}

button:not(th *) {
  border-radius: 99px;
}

button.primary {
  background: var(--coral);
  color: #2a0f08;
}

.sea {
  position: fixed;
  inset: 0;
  width: 100%;
  height: 100%;
  max-width: none;
  cursor: crosshair;
  touch-action: none;
  user-select: none;
}

/* On a tall screen the title takes the lower part, and the star plays above it. */
@media (orientation: portrait) {
  .sea.behind-title {
    height: 60%;
  }
}
