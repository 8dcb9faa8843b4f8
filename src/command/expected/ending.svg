<svg xmlns="http://www.w3.org/2000/svg" width="249" height="275" viewBox="0 0 249 275">
<rect width="249" height="275" fill="white"/>
<g stroke="#33415c" stroke-width="2" stroke-linecap="round">
<line x1="34" y1="73" x2="139" y2="73"/>
<line x1="102" y1="93" x2="102" y2="123"/>
<line x1="102" y1="123" x2="102" y2="138"/>
<line x1="122" y1="123" x2="198" y2="199"/>
<line x1="34" y1="123" x2="214" y2="123"/>
</g>
<g font-family="Verdana, 'DejaVu Sans', sans-serif" font-size="20" text-anchor="middle">
<g transform="translate(44 73) rotate(0)"><text x="42" y="-9">Sorry</text></g>
<g transform="translate(44 123) rotate(0)"><text x="22" y="-9">I</text></g>
<g transform="translate(147 148) rotate(45)"><text x="32" y="-9">n&#39;t.</text></g>
<g transform="translate(116 123) rotate(0)"><text x="22" y="-9">ca</text></g>
</g>
</svg>
