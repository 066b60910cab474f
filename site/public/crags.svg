<svg xmlns="http://www.w3.org/2000/svg" viewBox="0 0 900 400" preserveAspectRatio="none">
  <path fill="#a39682" d="M0 0H58L34 60 46 130 22 210 40 290 26 350 54 400H0Z"/>
  <path fill="#8d816f" d="M0 30 18 90 8 170 20 260 6 320 24 400H0Z"/>
  <path fill="#dbd0bb" d="M900 0H846L870 70 856 150 880 230 862 310 874 400H900Z"/>
  <path fill="#b6a993" d="M900 90 884 160 894 240 880 330 890 400H900Z"/>
  <g fill="none" stroke="#6d6150" stroke-opacity=".3" stroke-width="1.2">
    <path d="M46 130 74 146 84 176 112 190M74 146 100 142"/>
    <path d="M862 310 826 296 806 262 780 256M826 296 808 318"/>
    <path d="M628 0 634 14 624 30M322 400 334 368 326 350"/>
  </g>
</svg>
