<svg xmlns="http://www.w3.org/2000/svg" width="188" height="165" viewBox="0 0 188 165">
<rect width="188" height="165" fill="white"/>
<g stroke="#33415c" stroke-width="2" stroke-linecap="round">
<line x1="94" y1="44" x2="94" y2="74"/>
<line x1="94" y1="74" x2="94" y2="89"/>
<line x1="24" y1="74" x2="164" y2="74"/>
</g>
<g font-family="Verdana, 'DejaVu Sans', sans-serif" font-size="20" text-anchor="middle">
<g transform="translate(34 74) rotate(0)"><text x="23" y="-9">I</text></g>
<g transform="translate(108 74) rotate(0)"><text x="23" y="-9">go</text></g>
</g>
</svg>
