@import "stet/look";

@palette { color: #ffc94d; gray: cool }

:root {
  --radius: 12px;
  --font-heading: "Iowan Old Style", "Palatino Linotype", Palatino, Georgia, serif;
}

body {
  margin: 0;
  background: radial-gradient(120% 90% at 62% 42%, #2b2b5e, #15162f 60%, #0d0e20) fixed #0d0e20;
}

.page {
  display: grid;
  grid-template-rows: auto minmax(0, 1fr);
  height: 100dvh;
  background: none;
}

.toy {
  position: relative;
  height: 100%;
}

.toy canvas {
  position: absolute;
  inset: 0;
  width: 100%;
  height: 100%;
}
