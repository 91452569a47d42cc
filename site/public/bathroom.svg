<svg xmlns="http://www.w3.org/2000/svg" viewBox="0 0 1200 610" stroke-linejoin="round" stroke-linecap="round">
  <!-- Everything in the bathroom that never moves. The page draws the pipes and the bather over it. -->
  <defs>
    <pattern id="tiles" width="120" height="60" y="-10" patternUnits="userSpaceOnUse">
      <rect width="120" height="60" fill="#2c5b55"/>
      <g fill="#3f7f73">
        <rect x="1" y="1" width="58" height="28" rx="3"/>
        <rect x="61" y="1" width="58" height="28" rx="3" fill="#43867a"/>
        <rect x="-29" y="31" width="58" height="28" rx="3" fill="#3c7a70"/>
        <rect x="31" y="31" width="58" height="28" rx="3"/>
        <rect x="91" y="31" width="58" height="28" rx="3" fill="#3c7a70"/>
      </g>
      <path d="M7 6h16M67 6h10M37 36h13" stroke="#fff" stroke-opacity=".13" stroke-width="2"/>
    </pattern>
    <pattern id="paper" width="48" height="48" patternUnits="userSpaceOnUse">
      <rect width="48" height="48" fill="#2b4a45"/>
      <rect width="20" height="48" fill="#2f514b"/>
      <path d="M34 16l4 8-4 8-4-8z" fill="#365a52"/>
    </pattern>
    <pattern id="floor" width="80" height="48" y="562" patternUnits="userSpaceOnUse" patternTransform="skewX(-30)">
      <rect width="80" height="48" fill="#b3a98c"/>
      <path d="M0 0h40v24H0zM40 24h40v24H40z" fill="#2c2a28"/>
    </pattern>
    <linearGradient id="enamel" x2="0" y2="1">
      <stop stop-color="#fbf5e3"/><stop offset=".55" stop-color="#ece1c4"/><stop offset="1" stop-color="#c4b58f"/>
    </linearGradient>
    <linearGradient id="copper">
      <stop stop-color="#8f4a24"/><stop offset=".3" stop-color="#e39a5f"/><stop offset="1" stop-color="#7d3d1d"/>
    </linearGradient>
    <radialGradient id="light" cy=".45" r=".75">
      <stop stop-color="#ffe9a8" stop-opacity=".26"/><stop offset=".55" stop-color="#42502f" stop-opacity="0"/>
      <stop offset="1" stop-color="#06100e" stop-opacity=".6"/>
    </radialGradient>
  </defs>

  <!-- The walls and the floor. -->
  <rect width="1200" height="260" fill="url(#paper)"/>
  <rect y="260" width="1200" height="302" fill="url(#tiles)"/>
  <path d="M0 256h1200M0 557h1200" stroke="#1b3532" stroke-width="12"/>
  <rect y="562" width="1200" height="48" fill="url(#floor)"/>
  <g fill="#6b6234" opacity=".28">
    <path d="M150 0c-14 50 30 62 26 96s34 40 46 4 44-14 58-44 40-24 44-56z"/>
    <path d="M1040 0c6 40-14 70 18 84s24 50 46 34 10-52 50-50 46-20 46-20V0z"/>
    <path d="M968 490c-6 30 2 50-8 62h44c-12-20-6-40-12-62z"/>
  </g>
  <path d="M700 0h70l-12 14-6 12-22-6z" fill="#8f8a6b"/>
  <path d="M121 471h58v28h-58zM151 501h58v28h-58zM901 381h58v28h-58z" fill="#6f705c"/>
  <path d="M418 262l12 22-9 14 17 20-4 16m-13-36l-14 9M1030 400l14 18-8 12 15 24m-7-36l15-3" fill="none" stroke="#1b3532" stroke-width="2"/>
  <rect width="1200" height="610" fill="url(#light)"/>

  <g stroke="#2a1d16" stroke-width="3">
    <!-- A picture that won't hang straight. -->
    <g transform="rotate(-7 800 110)">
      <rect x="758" y="84" width="84" height="56" fill="#8a6431"/>
      <rect x="766" y="92" width="68" height="40" fill="#c9d2b4" stroke-width="2"/>
      <path d="M767 122q8-6 16 0t17 0 17 0 16 0v9h-66z" fill="#5c8f9b" stroke="none"/>
      <path d="M786 121l24-13 4 8-12 8zm13-8l-6-14 12 6z" fill="#7d3d1d" stroke-width="1.5"/>
    </g>

    <!-- The boiler. -->
    <rect x="26" y="162" width="88" height="150" rx="22" fill="url(#copper)"/>
    <path d="M26 204h88M26 286h88" stroke-width="2"/>
    <path d="M33 210h76M33 280h76" stroke-dasharray="0 10.5" stroke-width="3.5"/>
    <rect x="52" y="228" width="36" height="36" rx="18" fill="#20130d"/>
    <path d="M70 233c10 12 11 25 0 26s-11-10-6-16c3 3 6 0 6-10z" fill="#ffab2e" stroke="none"/>
    <path d="M70 247c5 6 4 11 0 11s-5-5 0-11z" fill="#7fd0ff" stroke="none"/>

    <!-- The basin. -->
    <path d="M218 470c4 40 2 70-12 108h68c-14-38-16-68-12-108z" fill="url(#enamel)"/>
    <path d="M172 430c2 66 134 66 136 0z" fill="url(#enamel)"/>
    <rect x="162" y="418" width="156" height="14" rx="7" fill="#fbf5e3"/>
    <path d="M276 433l-6 12 7 8-5 13" fill="none" stroke-width="1.5"/>
    <path d="M186 416l-7-34m15 34l6-30" stroke="#e56b6f" stroke-width="4"/>
    <path d="M179 396h24l-3 22h-18z" fill="#cfe6e0" fill-opacity=".8" stroke-width="2"/>

    <!-- The shower's arms and its rose. -->
    <g fill="none">
      <path d="M505 325c62 0 30-130 50-180s50-42 50-10c0-32 30-40 50 10s-12 180 50 180M605 135v40" stroke-width="11"/>
      <path d="M505 325c62 0 30-130 50-180s50-42 50-10c0-32 30-40 50 10s-12 180 50 180M605 135v40" stroke="#b9c4bf" stroke-width="6"/>
    </g>
    <path d="M569 198c2-34 70-34 72 0z" fill="#d5ddd8"/>
    <rect x="563" y="196" width="84" height="9" rx="4" fill="#98a5a0"/>

    <!-- The bath, with a brick for its missing foot. -->
    <path d="M418 556c-2 16-12 22-20 26 2 8 26 6 34 0s14-14 16-22z" fill="#d9a441"/>
    <path d="M682 558h56v15h-56zM676 573h56v15h-56z" fill="#a5482f"/>
    <path d="M346 474c4 64 34 92 96 92h250c62 0 92-28 96-92z" fill="url(#enamel)"/>
    <path d="M364 478c2 22 6 36 12 30s4-18 10-30zM742 478c0 14 4 34 9 24s3-14 7-24z" fill="#b9772f" opacity=".55" stroke="none"/>
    <path d="M432 543l10-7 12 4-3 10-13 2z" fill="#3b3834" stroke="none"/>
    <rect x="332" y="460" width="470" height="18" rx="9" fill="#fbf5e3"/>

    <!-- The bucket. -->
    <path d="M806 524l9 62h54l9-62z" fill="#98a5a0"/>
    <path d="M809 542h66M813 570h58" stroke-width="1.5"/>
    <path d="M807 528c4 44 66 44 70 0" fill="none" stroke-width="2.5"/>
    <rect x="801" y="518" width="82" height="8" rx="4" fill="#c3cdc8"/>

    <!-- The lavatory and its cistern. -->
    <path d="M1111 420h14v70h-14z" fill="#7c8783"/>
    <path d="M1064 378h108l-8 52h-92z" fill="#4a524f"/>
    <rect x="1058" y="370" width="120" height="10" rx="4" fill="#606a66"/>
    <rect x="1090" y="393" width="56" height="20" rx="10" fill="none" stroke="#7c8783" stroke-width="2"/>
    <path d="M1058 388h-14" stroke-width="5"/>
    <path d="M1044 390v70" stroke="#d9a441" stroke-dasharray="2 5"/>
    <path d="M1044 458c9 18 6 24 0 24s-9-6 0-24z" fill="#fbf5e3" stroke-width="2"/>
    <path d="M1070 502c0 30 14 42 28 48l-10 34h60l-10-34c14-6 28-18 28-48z" fill="url(#enamel)"/>
    <rect x="1062" y="489" width="112" height="14" rx="7" fill="#8a5a2b"/>
  </g>
</svg>
