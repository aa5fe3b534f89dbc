.stem {
  --shade: hsl(var(--leaf-hue) var(--leaf-saturation) calc(var(--leaf-light) + var(--tone)));
  --outline: color-mix(in srgb, var(--shade) 72%, #10260f);
  fill: var(--shade);
  stroke: var(--outline);
  stroke-width: 0.7;
  stroke-linecap: round;
  stroke-linejoin: round;
}

@media (prefers-reduced-motion: no-preference) {
  .stem { transition: rotate 1.1s cubic-bezier(0.3, 1.7, 0.5, 1), fill 1.1s; }
}

.tone-0 { --tone: 0%; }
.tone-1 { --tone: 7%; }
.tone-2 { --tone: -5%; }
.stalk { fill: none; stroke-width: 2; }
.trunk { fill: none; stroke: #7a5a3c; stroke-width: 3.5; }
.arm { fill: none; stroke: var(--shade); stroke-width: 14; }
.vein { fill: none; stroke: #f4fbd98c; stroke-width: 1.2; }
.edged { stroke: #d8cf6a; stroke-width: 1.8; }
.petal { fill: var(--petal); stroke: #0002; }
.eye { fill: #f3c64b; stroke: none; }
