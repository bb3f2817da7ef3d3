<style>
text { font-family: Arial, "Liberation Sans", Helvetica, sans-serif; fill: #1d2733 }
.bold { font-weight: bold }
.middle { text-anchor: middle }
.end { text-anchor: end }
.reversed { direction: rtl }
.paper { fill: #ffffff }
.card { fill: #f6f5f1; stroke: #e2e0d8 }
.note { fill: #566170 }
.good { fill: #14693f }
.bad { fill: #b3261e }
.warning { fill: #8a5200 }
.label { fill: #27508f }
.wire { stroke: #8f99a6; stroke-width: 2; stroke-linecap: round }
.box { fill: #ffffff; stroke: #6f7b8a; stroke-width: 1.5 }
.exception { stroke-dasharray: 7 4 }
.terminal { fill: #3c4856 }
.on-terminal { fill: #ffffff }
.traced { stroke-width: 6 }
.passes .traced { stroke: #1c8a53 }
.fails .traced { stroke: #c9372c }
.open { fill: #e9f6ee }
.closed { fill: #fdeeec }
.open.reached { stroke: #1c8a53; stroke-width: 2.5 }
.closed.reached { stroke: #c9372c; stroke-width: 2.5 }
.stop { fill: #c9372c }
.cross { stroke: #ffffff; stroke-width: 2; stroke-linecap: round }
.passes .ending { fill: #14693f }
.fails .ending { fill: #b3261e }
</style>
