<svg xmlns="http://www.w3.org/2000/svg" viewBox="0 0 800 400">
  <linearGradient id="sky" x2="0" y2="1">
    <stop stop-color="#6fa8d6"/>
    <stop offset="0.5" stop-color="#cfe0e4"/>
    <stop offset="0.8" stop-color="#ffd9a0"/>
  </linearGradient>
  <path fill="url(#sky)" d="M0 0h800v400H0z"/>
  <circle cx="270" cy="170" r="70" fill="#fff3cf" opacity="0.35"/>
  <circle cx="270" cy="170" r="38" fill="#fff8e0"/>
  <path fill="#fff" opacity="0.6" d="M60 90q10-26 38-16 20-24 46-2 30-6 36 18zM620 60q12-20 34-12 18-18 38 0 24-4 30 12z"/>
  <path fill="#8fae94" d="M0 230q130-70 270-20t290-20 240 10v200H0z"/>
  <path fill="#587c58" d="M0 280q170-60 380-15t420-25v160H0z"/>
  <!-- The headframe, with its winding wheel. -->
  <g fill="none" stroke="#3d4448" stroke-width="5">
    <path d="M505 290l12-190h36l12 190M550 104l80 186M514 145h42M511 195h48M514 145l45 50-51 50h54M500 100h70"/>
    <circle cx="535" cy="70" r="34"/>
    <path stroke-width="2" d="M501 70h68M535 36v68M511 46l48 48M559 46l-48 48M560 47l150 220"/>
  </g>
  <path fill="none" stroke="#3d4448" stroke-width="2" d="M330 70q8-8 14 0 6-8 14 0M372 52q6-6 11 0 5-6 11 0"/>
</svg>
