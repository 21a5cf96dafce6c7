<style>
text { font: 13px Helvetica, Arial, "Liberation Sans", sans-serif; fill: #1d2b36 }
.end { text-anchor: end }
.middle { text-anchor: middle }
.strong { font-weight: bold }
.small { font-size: 11px }
.quiet { fill: #5b6872 }
.paper { fill: #fff }
.title { font-size: 28px; font-weight: bold }
.subtitle { font-size: 16px }
.rule { fill: #1d2b36 }
.clear-row { fill: #e3f3f1 }
.blocked-row { fill: #fbe6dc }
.below_horizon-row { fill: #eceeef }
</style>
