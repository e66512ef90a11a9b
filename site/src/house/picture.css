.house { --timber: #6b4f3a; --lawn: #8fb27c; --lit: #ffefc2; --unlit: #ece8e1; display: block; width: 100%; height: auto }

@media (prefers-color-scheme: dark) {
  .house { --timber: #7d6149; --lawn: #55744a; --lit: #4a3c20; --unlit: #2c2a28 }
}

.walls { fill: var(--timber) }
.roof { fill: #c2603f; stroke: #c2603f; stroke-width: 8; stroke-linejoin: round }
.chimney { fill: #9a4a31 }
.attic { fill: #ffe7a8; stroke: #8a412b; stroke-width: 2.5 }
.lawn { fill: var(--lawn) }
.legs { stroke: var(--timber); stroke-width: 6 }
.bowl { fill: #fffefb; stroke: var(--timber); stroke-width: 1.2; stroke-linejoin: round }

.room { fill: var(--unlit) }
.is-own .room { fill: var(--lit) }
.is-unsettled .room { fill: var(--card) }
.is-elsewhere .room { fill: none }
.cloth { fill: #5f6775 }
.is-own .cloth { fill: #286f56 }

text { fill: var(--foreground); font-size: 12px; font-weight: 600; text-anchor: middle }
.sign { font: 700 14px var(--font-heading) }
.is-elsewhere .sign { translate: 0 12px }
.sitter:is(.is-own, .is-separate) text { fill: white }

@media (prefers-reduced-motion: no-preference) {
  .sitter { transition: translate .6s cubic-bezier(.3, 1.2, .5, 1) }
}
