<style>
text { font: 13px Helvetica, Arial, "Liberation Sans", sans-serif; fill: #1d2b36 }
.end { text-anchor: end }
.middle { text-anchor: middle }
.strong { font-weight: bold }
.small { font-size: 11px }
.quiet { fill: #5b6872 }
.paper { fill: #fff }
.title { font-size: 28px; font-weight: bold }
.subtitle { font-size: 16px }
.rule { fill: #1d2b36 }
.clear-row { fill: #e3f3f1 }
.blocked-row { fill: #fbe6dc }
.below_horizon-row { fill: #eceeef }
.sky { fill: #f3f9fd }
.buildings { fill: #d9d0c1; fill-rule: evenodd; stroke: #8d7f68; stroke-linejoin: round }
.grid { fill: none; stroke: #5b6872; stroke-opacity: .3; stroke-width: .7 }
.rim { fill: none; stroke: #1d2b36; stroke-width: 1.3 }
.cardinal { font-size: 20px; font-weight: bold }
.clear-track { fill: none; stroke: #00796b; stroke-width: 4; stroke-linejoin: round }
.blocked-track { fill: none; stroke: #c8440f; stroke-width: 2.5; stroke-dasharray: 5 3 }
.clear-mark { fill: #1d2b36; stroke: #fff }
.blocked-mark { fill: #fff; stroke: #c8440f; stroke-width: 1.5 }
.arrow { fill: #1d2b36 }
.label { font-size: 11px; text-anchor: middle; paint-order: stroke; stroke: #fff; stroke-opacity: .6; stroke-width: 2.5; stroke-linejoin: round }
.event { font-style: italic }
.landmark { fill: #5e4f36 }
.clear-bar { fill: #00796b }
.blocked-bar { fill: #f5c9b3 }
.on-clear { fill: #fff }
.on-blocked { fill: #8a2d08 }
.sea { fill: #dcecf7 }
.land { fill: #f4efe1; fill-rule: evenodd; stroke: #8aa5b8; stroke-width: .7; stroke-linejoin: round }
.horizon { fill: none; stroke: #5b6872; stroke-dasharray: 1 3; stroke-linecap: round }
.town { fill: #5b6872 }
.station { fill: #6a1b9a; stroke: #fff }
.map .clear-track { stroke-width: 3 }
.map .blocked-track { stroke-width: 2 }
/* A browser prints its header and footer in a page's margin, so the blank edge is padding instead.
   It has to be 10 mm after the browser's rounding. The viewBox scales the card evenly to fit. */
@page { size: A4 landscape; margin: 0 }
@media print { :root { box-sizing: border-box; width: 100%; height: 100%; padding: 11mm } }
</style>
