<svg xmlns="http://www.w3.org/2000/svg" width="424" height="248" viewBox="0 0 424 248">
<rect width="424" height="248" fill="white"/>
<g stroke="#33415c" stroke-width="2" stroke-linecap="round">
<line x1="143" y1="44" x2="143" y2="74"/>
<line x1="143" y1="74" x2="143" y2="89"/>
<line x1="266" y1="44" x2="266" y2="74"/>
<line x1="286" y1="74" x2="384" y2="172"/>
<line x1="24" y1="74" x2="400" y2="74"/>
</g>
<g font-family="Verdana, 'DejaVu Sans', sans-serif" font-size="20" text-anchor="middle">
<g transform="translate(34 74) rotate(0)"><text x="47" y="-9">(you)</text></g>
<g transform="translate(157 74) rotate(0)"><text x="47" y="-9">Sign</text></g>
<g transform="translate(311 99) rotate(45)"><text x="48" y="-9">the</text></g>
<g transform="translate(280 74) rotate(0)"><text x="47" y="-9">form</text></g>
</g>
</svg>
