// The three rivals. In the dark, little shows but their eyes.
import ../miners { Miner }

// `gaze` runs from -1, for looking left, to 1 for looking right.
pub view Portrait(miner: Miner, gaze: Int) {
  <svg class="portrait {miner.name}" viewBox="0 0 160 180" aria-hidden="true">
    <g class="figure">
      <path class="coat" d="M6 180c0-40 16-52 50-60h48c34 8 50 20 50 60z"/>
      <path class="shirt" d="M60 120h40l-4 60H64z"/>
      <path
        class="lapels"
        d="M58 119l-12 22 12 6-4 10 12 23 4-44zM102 119l12 22-12 6 4 10-12 23-4-44z"
      />
      <path class="neck" d="M64 100h32v24l-16 12-16-12z"/>
      <path class="scarf" d="M60 117q20 16 40 0l3 9q-9 8-18 10l7 22-12-8-11 9 6-23q-9-2-18-10z"/>
      <ellipse class="skin" cx="46" cy="80" rx="7" ry="10"/>
      <ellipse class="skin" cx="114" cy="80" rx="7" ry="10"/>
      <path class="skin" d="M47 54h66v30c0 22-16 34-33 34s-33-12-33-34z"/>
      <path
        class="soot"
        d="M47 54h66v13q-33-7-66 0zM52 88q8-5 15 1-7 7-15-1zM96 91q7-6 13-3-3 8-13 3z"
      />
      <path class="crease" d="M79 78l-4 12q5 4 11 0"/>
      <Features miner={miner}/>
      <g class="helmet">
        <path class="crown" d="M43 55c0-26 16-38 37-38s37 12 37 38z"/>
        <path class="brim" d="M34 58q46-16 92 0v4q-46-9-92 0z"/>
        <circle class="lamp-rim" cx="80" cy="36" r="11"/>
        <circle class="lamp" cx="80" cy="36" r="7"/>
      </g>
    </g>
    <g class="eyes">
      <path class="whites" d="M57 76q8-9 17 0-9 6-17 0zM86 76q9-9 17 0-8 6-17 0z"/>
      <g class="pupils" style.translate="{gaze * 3}px">
        <circle cx="65.5" cy="75" r="3.2"/>
        <circle cx="94.5" cy="75" r="3.2"/>
      </g>
    </g>
  </svg>
}

view Features(miner: Miner) {
  match miner {
    :bryn => <g>
      <ellipse class="mouth" cx="80" cy="106" rx="7" ry="6"/>
      <path class="hair" d="M80 93c-10-3-22 3-24 17 9-1 19-4 24-9 5 5 15 8 24 9-2-14-14-20-24-17z"/>
      <path class="hair" d="M54 70q8-9 22-2l-1 3q-11-3-21-1zM106 70q-8-9-22-2l1 3q11-3 21-1z"/>
    </g>
    :mags => <g>
      <ellipse class="mouth" cx="80" cy="102" rx="7" ry="6"/>
      <path class="hair" d="M44 56h20q-12 10-14 34-8-8-6-34zM116 56H96q12 10 14 34 8-8 6-34z"/>
      <path class="plait" d="M112 92q8 18 2 34t0 30"/>
      <path class="crease" d="M57 69q8-4 16 0M87 67q8-6 16-1"/>
    </g>
    else => <g>
      <ellipse class="mouth" cx="81" cy="103" rx="7" ry="6"/>
      <path class="crease" d="M67 100q14 8 28-3M57 67q8-5 16-1M87 69l16-1"/>
      <path class="hair" d="M46 56h30l-8 9-3-5-7 8-2-6-8 12z"/>
    </g>
  }
}
