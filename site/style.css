@import "stet/look";
@import "./styles/stage.css";

@palette { color: #a32a2a; gray: warm }

:root {
  --ink: #33201c;
  --paper: #fbf3df;
  --gold: #f0c040;
  --velvet: #a32a2a;
  --night: #14282c;
  --font-sans: "Iowan Old Style", "Palatino Linotype", Palatino, Georgia, "Liberation Serif", serif;
  --font-heading: var(--font-sans);
  --font-size: 16px;
  --radius: 6px;
}

body { background: radial-gradient(ellipse at 38% 35%, #2a5155, var(--night) 75%) fixed var(--night); }
