<svg xmlns="http://www.w3.org/2000/svg" width="300" height="300">
  <filter id="grain" x="0" y="0" width="100%" height="100%">
    <feTurbulence type="fractalNoise" baseFrequency=".55" numOctaves="3" stitchTiles="stitch"/>
    <feColorMatrix values="0 0 0 0 .1  0 0 0 0 .07  0 0 0 0 .04  .36 0 0 0 -.14"/>
  </filter>
  <rect width="300" height="300" filter="url(#grain)"/>
</svg>
