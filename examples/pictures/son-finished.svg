<svg xmlns="http://www.w3.org/2000/svg" width="354" height="212" viewBox="0 0 354 212">
<rect width="354" height="212" fill="white"/>
<g stroke="#33415c" stroke-width="2" stroke-linecap="round">
<line x1="40" y1="74" x2="102" y2="136"/>
<line x1="118" y1="44" x2="118" y2="74"/>
<line x1="118" y1="74" x2="118" y2="89"/>
<line x1="226" y1="44" x2="226" y2="74"/>
<line x1="24" y1="74" x2="330" y2="74"/>
</g>
<g font-family="Verdana, 'DejaVu Sans', sans-serif" font-size="20" text-anchor="middle">
<g transform="translate(65 99) rotate(45)"><text x="22" y="-9">My</text></g>
<g transform="translate(34 74) rotate(0)"><text x="24" y="-9">son</text></g>
<g transform="translate(132 74) rotate(0)"><text x="40" y="-9">reads</text></g>
<g transform="translate(240 74) rotate(0)"><text x="40" y="-9">books</text></g>
</g>
</svg>
