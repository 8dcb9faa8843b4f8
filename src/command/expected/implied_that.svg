<svg xmlns="http://www.w3.org/2000/svg" width="472" height="287" viewBox="0 0 472 287">
<rect width="472" height="287" fill="white"/>
<g stroke="#33415c" stroke-width="2" stroke-linecap="round">
<line x1="148" y1="74" x2="216" y2="142"/>
<line x1="246" y1="117" x2="246" y2="142" stroke-dasharray="3 6"/>
<line x1="92" y1="166" x2="92" y2="196"/>
<line x1="92" y1="196" x2="92" y2="211"/>
<line x1="184" y1="166" x2="184" y2="196"/>
<line x1="246" y1="142" x2="246" y2="163" stroke-dasharray="3 6"/>
<line x1="24" y1="196" x2="304" y2="196"/>
<line x1="246" y1="74" x2="246" y2="117" stroke-dasharray="3 6"/>
<line x1="262" y1="44" x2="262" y2="74"/>
<line x1="262" y1="74" x2="262" y2="89"/>
<line x1="333" y1="44" x2="363" y2="74"/>
<line x1="132" y1="74" x2="448" y2="74"/>
</g>
<g font-family="Verdana, 'DejaVu Sans', sans-serif" font-size="20" text-anchor="middle">
<g transform="translate(173 99) rotate(45)"><text x="26" y="-9">The</text></g>
<g transform="translate(34 196) rotate(0)"><text x="22" y="-9">I</text></g>
<g transform="translate(106 196) rotate(0)"><text x="32" y="-9">read</text></g>
<g transform="translate(198 196) rotate(0)"><text x="48" y="-9">(that)</text></g>
<g transform="translate(165 74) rotate(0)"><text x="32" y="-9">book</text></g>
<g transform="translate(276 74) rotate(0)"><text x="22" y="-9">is</text></g>
<g transform="translate(374 74) rotate(0)"><text x="32" y="-9">good</text></g>
</g>
</svg>
