<svg xmlns="http://www.w3.org/2000/svg" width="264" height="226" viewBox="0 0 264 226">
<rect width="264" height="226" fill="white"/>
<g stroke="#33415c" stroke-width="2" stroke-linecap="round">
<line x1="128" y1="44" x2="128" y2="74"/>
<line x1="128" y1="74" x2="128" y2="89"/>
<line x1="148" y1="74" x2="224" y2="150"/>
<line x1="24" y1="74" x2="240" y2="74"/>
</g>
<g font-family="Verdana, 'DejaVu Sans', sans-serif" font-size="20" text-anchor="middle">
<g transform="translate(34 74) rotate(0)"><text x="40" y="-9">(you)</text></g>
<g transform="translate(173 99) rotate(45)"><text x="32" y="-9">here</text></g>
<g transform="translate(142 74) rotate(0)"><text x="34" y="-9">Sign</text></g>
</g>
</svg>
