<svg xmlns="http://www.w3.org/2000/svg" viewBox="0 0 900 520">
  <defs><path id="pine" d="M0-60 9-40H5L15-22H9L20-4H2V6H-2V-4H-20L-9-22H-15L-5-40H-9Z"/></defs>
  <circle cx="214" cy="206" r="46" fill="#fff1cf"/>
  <path fill="none" stroke="#4d4a66" stroke-width="2" d="M320 120q9-9 16 1q8-10 17-2M372 92q7-7 12 1q6-8 13-2"/>
  <path fill="#a99ab0" d="M0 240 80 180 190 260 310 190 420 270 800 200 860 160 900 190V520H0Z"/>
  <path fill="#7f7c9b" d="M0 300 110 256 220 306 340 262 480 320 900 250V520H0Z"/>
  <path fill="#c9bca6" d="M340 400 450 250 496 226 556 120 590 132 660 44 712 104 744 96 820 220 900 290V520H340Z"/>
  <path fill="#a39682" d="M340 400 450 250 496 226 556 120 540 220 500 290 480 400ZM590 132 660 44 640 120 650 150 600 200Z"/>
  <path fill="#dbd0bb" d="M744 96 820 220 900 290V360L800 260Z"/>
  <path fill="#f7f3ea" d="M626 87 660 44 700 90 680 84 668 102 654 82 640 98Z"/>
  <path fill="#b6a993" d="M596 214 742 206 756 304 586 310Z"/>
  <path stroke="#6d6150" stroke-opacity=".55" stroke-width="6" stroke-dasharray="18 6 9 6 28 6" d="M612 232H728M608 250H734M606 268H736M612 286H730"/>
  <path fill="#7d8c68" d="M0 352Q200 316 420 352Q660 306 900 346V520H0Z"/>
  <path fill="#687c5d" d="M0 410Q260 366 520 404T900 396V520H0Z"/>
  <path fill="#566b57" d="M0 462Q300 430 560 470T900 456V520H0Z"/>
  <g fill="#485e4c">
    <use href="#pine" transform="translate(70 366) scale(.7)"/>
    <use href="#pine" transform="translate(104 358) scale(.5)"/>
    <use href="#pine" transform="translate(290 356) scale(.55)"/>
    <use href="#pine" transform="translate(810 356) scale(.6)"/>
    <use href="#pine" transform="translate(842 364) scale(.8)"/>
  </g>
  <g fill="#35493e">
    <use href="#pine" transform="translate(700 500) scale(1.2)"/>
    <use href="#pine" transform="translate(790 514) scale(1.9)"/>
    <use href="#pine" transform="translate(862 506) scale(1.5)"/>
  </g>
</svg>
