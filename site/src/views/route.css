.scaled { transform: scale(var(--zoom)); }

.leg { color: var(--foreground); }
.leg[data-process="evaporation"] { color: var(--water); }
.leg[data-process="chilling"] { color: var(--chill); }
.leg[data-process="servers"] { color: var(--heat); }
.line { fill: none; stroke: currentColor; stroke-width: calc(2.25px * var(--zoom)); stroke-linecap: round; }
[data-process="servers"] .line { stroke-dasharray: 1 6; }
.arrow { fill: currentColor; }

circle { fill: var(--background); stroke: var(--foreground); stroke-width: 2; }
.weather { fill: var(--foreground); stroke: var(--background); }
.halo { fill: var(--foreground); fill-opacity: 0.16; stroke: none; }

text {
  font-size: 13px;
  font-weight: 600;
  fill: var(--foreground);
  stroke: color-mix(in srgb, var(--background) 70%, transparent);
  stroke-width: 3px;
  stroke-linejoin: round;
  paint-order: stroke;
  text-anchor: middle;
  dominant-baseline: central;
}

[data-side="above"] { transform: translateY(-19px); }
[data-side="below"] { transform: translateY(19px); }
[data-side="after"] { transform: translateX(14px); text-anchor: start; }
[data-side="before"] { transform: translateX(-14px); text-anchor: end; }

.fall { stroke: var(--water); stroke-width: 2; stroke-dasharray: 3 4; }
.leader { display: none; stroke: var(--water); stroke-opacity: 0.35; }
.drop, .fog text { fill: var(--water); }

/* From this width up, legend.css lays the legend over the chart. */
@container (width >= 40rem) {
  .leader { display: inline; }
  .shifted { translate: var(--shift); }
  .shifted text { transform: translateX(14px); text-anchor: start; }
}
