<svg xmlns="http://www.w3.org/2000/svg" width="318" height="215" viewBox="0 0 318 215">
<rect width="318" height="215" fill="white"/>
<g stroke="#33415c" stroke-width="2" stroke-linecap="round">
<line x1="92" y1="44" x2="92" y2="74"/>
<line x1="92" y1="74" x2="92" y2="89"/>
<line x1="112" y1="74" x2="177" y2="139"/>
<line x1="163" y1="44" x2="193" y2="74"/>
<line x1="24" y1="74" x2="294" y2="74"/>
</g>
<g font-family="Verdana, 'DejaVu Sans', sans-serif" font-size="20" text-anchor="middle">
<g transform="translate(34 74) rotate(0)"><text x="22" y="-9">I</text></g>
<g transform="translate(137 99) rotate(45)"><text x="24" y="-9">not</text></g>
<g transform="translate(106 74) rotate(0)"><text x="22" y="-9">m</text></g>
<g transform="translate(204 74) rotate(0)"><text x="40" y="-9">tired</text></g>
</g>
</svg>
