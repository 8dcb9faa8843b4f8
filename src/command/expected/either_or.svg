<svg xmlns="http://www.w3.org/2000/svg" width="408" height="315" viewBox="0 0 408 315">
<rect width="408" height="315" fill="white"/>
<g stroke="#33415c" stroke-width="2" stroke-linecap="round">
<line x1="92" y1="126" x2="92" y2="156"/>
<line x1="92" y1="156" x2="92" y2="171"/>
<line x1="241" y1="73" x2="384" y2="73"/>
<line x1="207" y1="73" x2="241" y2="73"/>
<line x1="241" y1="239" x2="325" y2="239"/>
<line x1="207" y1="239" x2="241" y2="239"/>
<line x1="207" y1="73" x2="207" y2="239" stroke-dasharray="3 6"/>
<line x1="124" y1="156" x2="207" y2="73"/>
<line x1="124" y1="156" x2="207" y2="239"/>
<line x1="24" y1="156" x2="124" y2="156"/>
</g>
<g font-family="Verdana, 'DejaVu Sans', sans-serif" font-size="20" text-anchor="middle">
<g transform="translate(34 156) rotate(0)"><text x="22" y="-9">I</text></g>
<g transform="translate(251 73) rotate(0)"><text x="24" y="-9">can</text></g>
<g transform="translate(305 73) rotate(0)"><text x="34" y="-9">walk</text></g>
<g transform="translate(251 239) rotate(0)"><text x="32" y="-9">ride</text></g>
<g transform="translate(207 83) rotate(90)"><text x="48" y="-9">either</text></g>
<g transform="translate(207 185) rotate(90)"><text x="22" y="-9">or</text></g>
</g>
</svg>
