<svg xmlns="http://www.w3.org/2000/svg" viewBox="0 0 900 150" preserveAspectRatio="none">
  <circle cx="742" cy="66" r="30" fill="#fff1cf"/>
  <path fill="#a99ab0" d="M0 92 52 58 96 84 150 44 230 100 620 100 690 70 748 98 822 52 862 80 900 66V150H0Z"/>
  <path fill="#7f7c9b" d="M0 112 38 96 92 116 160 84 260 130 700 130 776 104 820 116 868 92 900 108V150H0Z"/>
  <path fill="#c9bca6" d="M0 150 60 132 118 120 176 92 224 84 290 44 332 56 412 8 468 42 506 34 580 76 640 84 716 116 806 126 900 150Z"/>
  <path fill="#a39682" d="M0 150 60 132 118 120 176 92 224 84 290 44 268 92 226 108 190 132 120 138 58 150ZM332 56 412 8 394 58 408 82 366 124 372 84Z"/>
  <path fill="#b6a993" d="M468 42 506 34 492 74 514 108 462 80ZM580 76 640 84 628 120Z"/>
  <path fill="#dbd0bb" d="M506 34 580 76 548 82ZM640 84 716 116 806 126 900 150H846L770 136 700 132Z"/>
  <path fill="#f7f3ea" d="M376 30 412 8 452 32 434 30 424 44 410 30 396 42 392 28Z"/>
</svg>
