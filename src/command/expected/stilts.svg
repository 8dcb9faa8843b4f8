<svg xmlns="http://www.w3.org/2000/svg" width="714" height="424" viewBox="0 0 714 424">
<style>@media print { svg { max-width: 100vw; max-height: 100vh } }</style>
<rect width="714" height="424" fill="white"/>
<g stroke="#33415c" stroke-width="2" stroke-linecap="round">
<line x1="24" y1="73" x2="156" y2="73"/>
<line x1="156" y1="73" x2="156" y2="89"/>
<line x1="172" y1="89" x2="172" y2="281"/>
<line x1="210" y1="169" x2="286" y2="245"/>
<line x1="238" y1="141" x2="210" y2="169"/>
<line x1="224" y1="127" x2="327" y2="230"/>
<line x1="186" y1="89" x2="224" y2="127"/>
<line x1="320" y1="127" x2="408" y2="215"/>
<line x1="282" y1="89" x2="320" y2="127"/>
<line x1="224" y1="127" x2="320" y2="127" stroke-dasharray="3 6"/>
<line x1="156" y1="89" x2="424" y2="89"/>
<line x1="172" y1="281" x2="158" y2="295"/>
<line x1="172" y1="281" x2="186" y2="295"/>
<line x1="200" y1="265" x2="200" y2="295"/>
<line x1="200" y1="295" x2="200" y2="310"/>
<line x1="440" y1="295" x2="493" y2="348"/>
<line x1="495" y1="336" x2="559" y2="336"/>
<line x1="481" y1="336" x2="495" y2="336"/>
<line x1="438" y1="233" x2="511" y2="233"/>
<line x1="474" y1="233" x2="474" y2="262" stroke-dasharray="3 6"/>
<line x1="559" y1="265" x2="559" y2="295"/>
<line x1="525" y1="181" x2="589" y2="245"/>
<line x1="606" y1="233" x2="606" y2="281"/>
<line x1="577" y1="233" x2="690" y2="233"/>
<line x1="606" y1="281" x2="592" y2="295"/>
<line x1="606" y1="281" x2="620" y2="295"/>
<line x1="148" y1="295" x2="630" y2="295"/>
</g>
<g font-family="Verdana, 'DejaVu Sans', sans-serif" font-size="20" text-anchor="middle">
<g transform="translate(34 73) rotate(0)"><text x="56" y="-9">reading</text></g>
<g transform="translate(235 194) rotate(45)"><text x="32" y="-9">very</text></g>
<g transform="translate(249 152) rotate(45)"><text x="51" y="-9">slowly</text></g>
<g transform="translate(345 152) rotate(45)"><text x="41" y="-9">aloud</text></g>
<g transform="translate(229 127) rotate(0)"><text x="24" y="-9">and</text></g>
<g transform="translate(505 336) rotate(0)"><text x="22" y="-9">me</text></g>
<g transform="translate(434 295) rotate(0)"><text x="40" y="-9">helps</text></g>
<g transform="translate(448 233) rotate(0)"><text x="26" y="-9">But</text></g>
<g transform="translate(535 191) rotate(45)"><text x="22" y="-9">to</text></g>
<g transform="translate(600 233) rotate(0)"><text x="40" y="-9">spell</text></g>
</g>
</svg>
