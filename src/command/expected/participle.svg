<svg xmlns="http://www.w3.org/2000/svg" width="418" height="191" viewBox="0 0 418 191">
<rect width="418" height="191" fill="white"/>
<g stroke="#33415c" stroke-width="2" stroke-linecap="round">
<line x1="40" y1="74" x2="81" y2="115"/>
<line x1="95" y1="115" x2="302" y2="115"/>
<line x1="81" y1="115" x2="95" y2="115"/>
<line x1="306" y1="44" x2="306" y2="74"/>
<line x1="306" y1="74" x2="306" y2="89"/>
<line x1="24" y1="74" x2="394" y2="74"/>
</g>
<g font-family="Verdana, 'DejaVu Sans', sans-serif" font-size="20" text-anchor="middle">
<g transform="translate(105 115) rotate(0)"><text x="50" y="-9">Having</text></g>
<g transform="translate(212 115) rotate(0)"><text x="40" y="-9">eaten</text></g>
<g transform="translate(34 74) rotate(0)"><text x="22" y="-9">we</text></g>
<g transform="translate(320 74) rotate(0)"><text x="32" y="-9">left</text></g>
</g>
</svg>
