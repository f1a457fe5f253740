<svg xmlns="http://www.w3.org/2000/svg" viewBox="0 0 80 40">
  <title>Seigaiha, the pattern of overlapping waves</title>
  <defs>
    <g id="wave" fill="#27477a" stroke="#fbf8f2" stroke-width="1.5">
      <circle r="40"/><circle r="31"/><circle r="22"/><circle r="13"/>
    </g>
  </defs>
  <use href="#wave"/><use href="#wave" x="80"/>
  <use href="#wave" x="40" y="20"/>
  <use href="#wave" y="40"/><use href="#wave" x="80" y="40"/>
  <use href="#wave" x="40" y="60"/>
  <use href="#wave" y="80"/><use href="#wave" x="80" y="80"/>
</svg>
