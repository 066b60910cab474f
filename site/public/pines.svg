<svg xmlns="http://www.w3.org/2000/svg" viewBox="0 0 900 90" preserveAspectRatio="none">
  <defs><path id="pine" d="M0-60 9-40H5L15-22H9L20-4H2V6H-2V-4H-20L-9-22H-15L-5-40H-9Z"/></defs>
  <path fill="#8d816f" d="M0 56 120 66 190 54 214 66 420 72 560 66 588 52 622 56 640 66 900 54V90H0Z"/>
  <g fill="#566b57">
    <path d="M0 66Q200 62 430 78T900 64V90H0Z"/>
    <use href="#pine" transform="translate(74 68) scale(.7)"/>
    <use href="#pine" transform="translate(112 68) scale(.45)"/>
    <use href="#pine" transform="translate(812 74) scale(.65)"/>
  </g>
  <g fill="#35493e">
    <path d="M0 78Q240 74 480 86T900 76V90H0Z"/>
    <use href="#pine" transform="translate(32 76) scale(1.2)"/>
    <use href="#pine" transform="translate(858 78) scale(1.1)"/>
    <use href="#pine" transform="translate(888 78) scale(.8)"/>
  </g>
</svg>
