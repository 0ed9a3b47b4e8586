<svg xmlns="http://www.w3.org/2000/svg" viewBox="-100 -100 200 200" fill="none" style="background: black">
  <path id="heart" data-importance="3" stroke="deeppink" transform="rotate(10) scale(1.4)"
        d="M0 28 C-46 -2 -22 -36 0 -12 C22 -36 46 -2 0 28z"/>
  <path id="wave" data-importance="2" stroke="cyan" d="M-140 76 q20 -20 40 0 t40 0 40 0 40 0 40 0 40 0"/>
  <g data-importance="1" stroke="gold">
    <circle id="ring-1" r="46"/>
    <circle id="ring-2" r="53"/>
    <circle id="ring-3" r="60"/>
  </g>
  <g stroke="white">
    <path id="star-1" d="M-78 -84 l6 18 -15 -11 h18 l-15 11z"/>
    <path id="star-2" d="M76 -80 l6 18 -15 -11 h18 l-15 11z"/>
    <path id="star-3" d="M-82 24 l6 18 -15 -11 h18 l-15 11z"/>
    <path id="star-4" d="M84 18 l6 18 -15 -11 h18 l-15 11z"/>
  </g>
</svg>
