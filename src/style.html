<style>
text { font-family: Georgia, "DejaVu Serif", serif; fill: #e9e6dc }
.muted { fill: #94a0bd }
.gold { fill: #ffd27a }
.night { fill: #111d40 }
.day { fill: #63b4e4; opacity: .34 }
.penumbra { fill: #070b22; opacity: .2 }
.core { fill: #020208; stroke: #ffe2a3; stroke-width: 1.2 }
.grid, .equator, .center-line { fill: none }
.grid { stroke: #fff; opacity: .14 }
.equator { stroke: #fff; opacity: .32 }
.band { fill: #ffb347; opacity: .26 }
.center-line { stroke: #ffd27a; stroke-dasharray: 5 4; opacity: .8 }
.rim { stroke: #8cc8f0; stroke-opacity: .5; pointer-events: none }
.town { fill: #fff; stroke: #0a1024; stroke-width: 1.5 }
.names { text-anchor: middle; stroke: #0a1024; stroke-opacity: .75; stroke-linejoin: round; paint-order: stroke }
.far .town { stroke: #fff; stroke-width: 14 }
.far .grid, .far .equator, .far .center-line, .far .rim { stroke-width: 4 }
</style>
<radialGradient id="limb">
<stop offset=".7" stop-color="#06102e" stop-opacity="0"/>
<stop offset="1" stop-color="#06102e" stop-opacity=".3"/>
</radialGradient>
<radialGradient id="air">
<stop offset=".9" stop-color="#5aa8e6" stop-opacity=".45"/>
<stop offset=".94" stop-color="#5aa8e6" stop-opacity=".12"/>
<stop offset="1" stop-color="#5aa8e6" stop-opacity="0"/>
</radialGradient>
