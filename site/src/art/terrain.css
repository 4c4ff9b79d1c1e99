path { stroke-linejoin: round; stroke-linecap: round }

.thin { fill: #cdd190 }
.fair { fill: #a2c26c; stroke: #a2c26c; stroke-width: 10 }
.lush { fill: #62a450; stroke: #62a450; stroke-width: 10 }
.grid { stroke: rgb(45 70 25 / 0.14) }

.tuft { fill: none; stroke-width: 1.4 }
.on-thin { stroke: #a5a967 }
.on-fair { stroke: #739a45 }
.on-lush { stroke: #34752f }
.daisy { fill: #f5cf4a; stroke: #fffdf2; stroke-width: 1.8 }

.bog-bank { fill: #8a7c4a; stroke: #8a7c4a; stroke-width: 24 }
.bog { fill: #55442f; stroke: #55442f; stroke-width: 17 }
.puddle { fill: #2f3a38 }
.glint { stroke: #7c9691; stroke-width: 1.2 }
.reed { fill: none; stroke: #a9ad63; stroke-width: 1.3 }
.bulrush { stroke: #d39a5c; stroke-width: 3 }

.spring-bank { fill: #d9d3b4 }
.water { fill: #45a9db; stroke: #2d82b4; stroke-width: 1.5 }
.pebbles { stroke: #87939b; stroke-width: 5 }
.ripple { fill: none; stroke: #fff; stroke-width: 1.5; scale: 0.8; opacity: 0.7 }
.ripple.late { scale: 0.35 }

.cliff-shadow { fill: #2c3b26; stroke: #2c3b26; stroke-width: 10; opacity: 0.3 }
.cliff { fill: #4b5661; stroke: #4b5661; stroke-width: 10 }
.shade { fill: #687582; stroke: #3e4852; stroke-width: 1.2 }
.boulder { stroke-width: 2 }
.lit { fill: #9ba8b2 }
.rock-shadow { fill: #2c3b26; opacity: 0.3 }
.lichen { fill: #c9cc7c }

@media (prefers-reduced-motion: no-preference) {
  .ripple { animation: ripple 3s ease-out infinite }
  .ripple.late { animation-delay: -1.5s }
}

@keyframes ripple {
  from { scale: 0.1; opacity: 1 }
  to { scale: 1.1; opacity: 0 }
}
