<svg xmlns="http://www.w3.org/2000/svg" width="419" height="215" viewBox="0 0 419 215">
<rect width="419" height="215" fill="white"/>
<g stroke="#33415c" stroke-width="2" stroke-linecap="round">
<line x1="128" y1="44" x2="128" y2="74"/>
<line x1="128" y1="74" x2="128" y2="89"/>
<line x1="241" y1="44" x2="241" y2="74"/>
<line x1="261" y1="74" x2="326" y2="139"/>
<line x1="317" y1="74" x2="379" y2="136"/>
<line x1="24" y1="74" x2="395" y2="74"/>
</g>
<g font-family="Verdana, 'DejaVu Sans', sans-serif" font-size="20" text-anchor="middle">
<g transform="translate(34 74) rotate(0)"><text x="40" y="-9">(you)</text></g>
<g transform="translate(142 74) rotate(0)"><text x="42" y="-9">Press</text></g>
<g transform="translate(286 99) rotate(45)"><text x="24" y="-9">the</text></g>
<g transform="translate(342 99) rotate(45)"><text x="22" y="-9">#</text></g>
<g transform="translate(265 74) rotate(0)"><text x="24" y="-9">key</text></g>
</g>
</svg>
