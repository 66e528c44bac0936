<style>
text { font-family: "Helvetica Neue", Helvetica, Arial, "Liberation Sans", sans-serif; fill: #1f2937 }
path { fill: none; stroke-linecap: round; stroke-linejoin: round }
.page { fill: #f6f4ef }
.card { fill: #fff; stroke: #dcd8ce }
.title { font-size: 28px; font-weight: bold }
.heading { font-size: 17px; font-weight: bold }
.plain { font-size: 14px }
.small { font-size: 12px }
.tiny { font-size: 11px }
.muted { fill: #667085 }
.end { text-anchor: end }
.middle { text-anchor: middle }
.cleared { fill: #15803d }
.missed { fill: #8b8578 }
.stalled { fill: #4f5fa8 }
.overbent { fill: #c62828 }

.sky { fill: #e9f4fb }
.grid { stroke: #d0e2ee; stroke-width: 1.5 }
.runway { fill: #b9573f }
.box { fill: #54291e }
.mat { fill: #5b8fc7 }
.standard { stroke: #98a2b3; stroke-width: 3 }
.bar-level { stroke: #c2185b; stroke-width: 1.5; stroke-dasharray: 6 8 }
.bar-label { fill: #c2185b; text-anchor: end; font-weight: bold }
.crossbar { stroke: #c2185b; stroke-width: 10 }
.ghosts { opacity: .13 }
.track { stroke: #667085; stroke-width: 2; stroke-dasharray: 1 7 }
.pole { stroke: #e8930c; stroke-width: 6 }
.crack { fill: #e53935 }
.legs { stroke: #1e293b; stroke-width: 15 }
.trunk { stroke: #0f8b8d; stroke-width: 22 }
.head { stroke: #a86b45; stroke-width: 22 }
.arms { stroke: #a86b45; stroke-width: 8 }

.motion { color: #0f8b8d }
.bend { color: #e8930c }
.height { color: #6d4bc3 }
.muscle { color: #d9587b }
.lost { color: #98a2b3 }
.energy-bar { fill: currentColor }
.history { stroke: currentColor; stroke-width: 1.8 }
.axis { stroke: #98a2b3 }
.limit { stroke: #667085; stroke-dasharray: 3 4 }
.cursor { stroke: #1f2937 }
</style>
