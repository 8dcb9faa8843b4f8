<svg xmlns="http://www.w3.org/2000/svg" width="876" height="428" viewBox="0 0 876 428">
<style>@media print { svg { max-width: 100vw; max-height: 100vh } }</style>
<rect width="876" height="428" fill="white"/>
<g stroke="#33415c" stroke-width="2" stroke-linecap="round">
<line x1="40" y1="107" x2="102" y2="169"/>
<line x1="118" y1="95" x2="130" y2="95"/>
<line x1="118" y1="88" x2="130" y2="88"/>
<line x1="202" y1="77" x2="202" y2="107"/>
<line x1="202" y1="107" x2="202" y2="122"/>
<line x1="218" y1="107" x2="293" y2="182" stroke-dasharray="3 6"/>
<line x1="266" y1="206" x2="266" y2="236"/>
<line x1="266" y1="236" x2="266" y2="251"/>
<line x1="293" y1="182" x2="314" y2="203" stroke-dasharray="3 6"/>
<line x1="198" y1="236" x2="359" y2="236"/>
<line x1="373" y1="213" x2="373" y2="251" stroke-dasharray="3 6"/>
<line x1="373" y1="251" x2="437" y2="251"/>
<line x1="391" y1="275" x2="391" y2="305"/>
<line x1="391" y1="305" x2="391" y2="320"/>
<line x1="437" y1="251" x2="437" y2="272" stroke-dasharray="3 6"/>
<line x1="323" y1="305" x2="479" y2="305"/>
<line x1="373" y1="107" x2="373" y2="213" stroke-dasharray="3 6"/>
<line x1="457" y1="73" x2="578" y2="73"/>
<line x1="423" y1="73" x2="457" y2="73"/>
<line x1="578" y1="73" x2="588" y2="73"/>
<line x1="457" y1="141" x2="557" y2="141"/>
<line x1="423" y1="141" x2="457" y2="141"/>
<line x1="557" y1="141" x2="588" y2="141"/>
<line x1="423" y1="73" x2="423" y2="141" stroke-dasharray="3 6"/>
<line x1="389" y1="107" x2="423" y2="73"/>
<line x1="588" y1="73" x2="622" y2="107"/>
<line x1="389" y1="107" x2="423" y2="141"/>
<line x1="588" y1="141" x2="622" y2="107"/>
<line x1="636" y1="77" x2="636" y2="107"/>
<line x1="736" y1="73" x2="820" y2="73"/>
<line x1="702" y1="73" x2="736" y2="73"/>
<line x1="736" y1="141" x2="852" y2="141"/>
<line x1="702" y1="141" x2="736" y2="141"/>
<line x1="702" y1="73" x2="702" y2="141" stroke-dasharray="3 6"/>
<line x1="668" y1="107" x2="702" y2="73"/>
<line x1="668" y1="107" x2="702" y2="141"/>
<line x1="24" y1="107" x2="389" y2="107"/>
<line x1="622" y1="107" x2="668" y2="107"/>
</g>
<g font-family="Verdana, 'DejaVu Sans', sans-serif" font-size="20" text-anchor="middle">
<g transform="translate(65 132) rotate(45)"><text x="22" y="-9">My</text></g>
<g transform="translate(34 107) rotate(0)"><text x="24" y="-9">son</text></g>
<g transform="translate(144 107) rotate(0)"><text x="22" y="-9">Al</text></g>
<g transform="translate(243 132) rotate(45)"><text x="35" y="-9">when</text></g>
<g transform="translate(208 236) rotate(0)"><text x="22" y="-9">I</text></g>
<g transform="translate(280 236) rotate(0)"><text x="34" y="-9">work</text></g>
<g transform="translate(383 251) rotate(0)"><text x="22" y="-9">so</text></g>
<g transform="translate(333 305) rotate(0)"><text x="22" y="-9">we</text></g>
<g transform="translate(405 305) rotate(0)"><text x="32" y="-9">rest</text></g>
<g transform="translate(467 73) rotate(0)"><text x="50" y="-9">washes</text></g>
<g transform="translate(467 141) rotate(0)"><text x="40" y="-9">dries</text></g>
<g transform="translate(423 83) rotate(90)"><text x="24" y="-9">and</text></g>
<g transform="translate(746 73) rotate(0)"><text x="32" y="-9">cups</text></g>
<g transform="translate(746 141) rotate(0)"><text x="48" y="-9">plates</text></g>
<g transform="translate(702 83) rotate(90)"><text x="24" y="-9">and</text></g>
</g>
</svg>
