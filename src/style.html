<style>
text { font-family: Georgia, "DejaVu Serif", serif; fill: #e9e6dc; text-rendering: geometricPrecision }
.muted { fill: #94a0bd }
.gold { fill: #ffd27a }
.night { fill: #111d40 }
.day { fill: #63b4e4; opacity: .34 }
.penumbra { fill: #070b22; opacity: .2 }
.core { fill: #020208; stroke: #ffe2a3; stroke-width: 1.2 }
.grid, .equator, .center-line { fill: none }
.grid { stroke: #fff; opacity: .14 }
.equator { stroke: #fff; opacity: .32 }
.band { fill: #ffb347; opacity: .26 }
.center-line { stroke: #ffd27a; stroke-dasharray: 5 4; opacity: .8 }
.rim { stroke: #8cc8f0; stroke-opacity: .5; pointer-events: none }
.town { fill: #fff; stroke: #0a1024; stroke-width: 1.5 }
.names text { stroke: #0a1024; stroke-width: .2em; stroke-opacity: .75; stroke-linejoin: round; paint-order: stroke }
.far .town { stroke: #fff; stroke-width: 14 }
.far .grid, .far .equator, .far .center-line, .far .rim { stroke-width: 4 }
.sun { fill: #fff6d5 }
.status { font-size: 12px }
.local { font-size: 12px; text-anchor: end; fill: #94a0bd }
.cursor { fill: #fff }
.frame { visibility: hidden; animation: flip step-end infinite }
.poster { visibility: visible }
@keyframes flip { 0% { visibility: visible } 0.5%, 100% { visibility: hidden } }
@media print { .frame { animation-name: none } }
</style>
<radialGradient id="limb">
<stop offset=".7" stop-color="#06102e" stop-opacity="0"/>
<stop offset="1" stop-color="#06102e" stop-opacity=".3"/>
</radialGradient>
<radialGradient id="air">
<stop offset=".9" stop-color="#5aa8e6" stop-opacity=".45"/>
<stop offset=".94" stop-color="#5aa8e6" stop-opacity=".12"/>
<stop offset="1" stop-color="#5aa8e6" stop-opacity="0"/>
</radialGradient>
<radialGradient id="glare">
<stop offset=".25" stop-color="#fff3c4" stop-opacity=".55"/>
<stop offset=".5" stop-color="#fff3c4" stop-opacity=".16"/>
<stop offset="1" stop-color="#fff3c4" stop-opacity="0"/>
</radialGradient>
<radialGradient id="pearl">
<stop offset=".42" stop-color="#fff"/>
<stop offset=".54" stop-color="#dfe9ff" stop-opacity=".45"/>
<stop offset=".72" stop-color="#b9cbff" stop-opacity=".13"/>
<stop offset="1" stop-color="#b9cbff" stop-opacity="0"/>
</radialGradient>
<linearGradient id="dusk" x2="0" y2="1">
<stop offset=".45" stop-color="#c2527a" stop-opacity="0"/>
<stop offset=".8" stop-color="#e8705a" stop-opacity=".4"/>
<stop offset="1" stop-color="#ffb45c" stop-opacity=".9"/>
</linearGradient>
<g id="corona" fill="url(#pearl)">
<circle r="64"/>
<ellipse rx="92" ry="46" transform="rotate(-24)" opacity=".5"/>
<ellipse rx="78" ry="36" transform="rotate(31)" opacity=".35"/>
</g>
