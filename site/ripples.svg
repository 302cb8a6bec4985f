<svg xmlns="http://www.w3.org/2000/svg" viewBox="0 0 1000 1000">
  <filter id="ripples">
    <feTurbulence type="fractalNoise" baseFrequency="0.05 0.08" numOctaves="4" seed="7"/>
    <feColorMatrix values="0 0 0 0 0.003  0 0 0 0 0.003  0 0 0 0 0.006  0.55 0 0 0 -0.23"/>
    <feComposite in2="SourceGraphic" operator="in"/>
  </filter>
  <radialGradient id="edge">
    <stop offset="0.85"/>
    <stop offset="1" stop-opacity="0"/>
  </radialGradient>
  <circle cx="500" cy="500" r="500" fill="url(#edge)" filter="url(#ripples)"/>
</svg>
