<svg xmlns="http://www.w3.org/2000/svg" width="629" height="351" viewBox="0 0 629 351">
<rect width="629" height="351" fill="white"/>
<g stroke="#33415c" stroke-width="2" stroke-linecap="round">
<line x1="162" y1="144" x2="162" y2="174"/>
<line x1="162" y1="174" x2="162" y2="189"/>
<line x1="304" y1="144" x2="304" y2="174"/>
<line x1="471" y1="73" x2="605" y2="73"/>
<line x1="437" y1="73" x2="471" y2="73"/>
<line x1="471" y1="141" x2="605" y2="141"/>
<line x1="369" y1="141" x2="471" y2="141"/>
<line x1="437" y1="73" x2="437" y2="141" stroke-dasharray="3 6"/>
<line x1="471" y1="275" x2="605" y2="275"/>
<line x1="437" y1="275" x2="471" y2="275"/>
<line x1="437" y1="141" x2="437" y2="275" stroke-dasharray="3 6"/>
<line x1="336" y1="174" x2="437" y2="73"/>
<line x1="336" y1="174" x2="437" y2="275"/>
<line x1="24" y1="174" x2="336" y2="174"/>
</g>
<g font-family="Verdana, 'DejaVu Sans', sans-serif" font-size="20" text-anchor="middle">
<g transform="translate(34 174) rotate(0)"><text x="57" y="-9">We</text></g>
<g transform="translate(176 174) rotate(0)"><text x="57" y="-9">bought</text></g>
<g transform="translate(481 73) rotate(0)"><text x="57" y="-9">eggs</text></g>
<g transform="translate(481 141) rotate(0)"><text x="57" y="-9">milk</text></g>
<g transform="translate(481 275) rotate(0)"><text x="57" y="-9">bread</text></g>
<g transform="translate(437 151) rotate(90)"><text x="57" y="-9">and</text></g>
</g>
</svg>
