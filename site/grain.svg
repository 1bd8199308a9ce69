<svg xmlns="http://www.w3.org/2000/svg" width="360" height="360">
  <filter id="wear" x="0" y="0" width="1" height="1" color-interpolation-filters="sRGB">
    <feTurbulence type="fractalNoise" baseFrequency="0.7" numOctaves="3" stitchTiles="stitch"/>
    <feColorMatrix values="0 0 0 0 0.96  0 0 0 0 0.91  0 0 0 0 0.79  1.3 0 0 0 -0.6"/>
  </filter>
  <rect width="360" height="360" filter="url(#wear)"/>
</svg>
