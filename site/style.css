@import "stet/look";

@palette { color: #0e7490 }

:root {
  --limits: light-dark(#0b5a32, #b8f5cf);
  --water: light-dark(#1552c6, #8fc0ff);
  --chill: light-dark(#6d28d9, #cdb4ff);
  --heat: light-dark(#b9321a, #ffab94);
}

/* Cool colors are for the modes that need no chiller, and warm ones for those that do. */
[data-mode="outside_air"] { --zone: light-dark(#7fd6a0, #23784c); }
[data-mode="mixing"] { --zone: light-dark(#c6e9b4, #3b5c36); }
[data-mode="mixing_and_evaporation"] { --zone: light-dark(#bfe3f2, #234e63); }
[data-mode="evaporation"] { --zone: light-dark(#8fbff0, #295695); }
[data-mode="evaporation_and_chiller"] { --zone: light-dark(#f9e595, #6d6022); }
[data-mode="outside_air_and_chiller"] { --zone: light-dark(#f9c58d, #83541f); }
[data-mode="recirculation"] { --zone: light-dark(#f2a296, #833a35); }
[data-mode="unreachable"] { --zone: light-dark(#d9dbe0, #383c44); }

.page { max-width: 1640px; margin: 0 auto; padding: 0 24px 32px; }

.masthead { display: flex; gap: 10px; align-items: center; min-height: 60px; }
.masthead > svg { flex: none; width: 24px; height: 24px; color: var(--primary-text); }
.masthead h1 { margin: 0; font-size: 1.1875rem; line-height: 1.15; letter-spacing: -0.01em; }
.masthead p { margin: 0 0 0 6px; }

main {
  display: grid;
  grid-template-columns: 284px minmax(0, 1fr) clamp(320px, 22vw, 390px);
  grid-template-areas:
    "inputs verdict verdict"
    "inputs chart handler"
    "inputs year year"
    "inputs bill bill"
    "inputs stages stages"
    "inputs assumptions assumptions";
  gap: 12px 24px;
  align-items: start;
}

.inputs { grid-area: inputs; }
.verdict { grid-area: verdict; }
.chart { grid-area: chart; }
.air-handler { grid-area: handler; }
.year { grid-area: year; }
.bill { grid-area: bill; }
.stages { grid-area: stages; }
.assumptions { grid-area: assumptions; }

.year, .bill, .stages, .assumptions { display: grid; grid-template-columns: minmax(0, 1fr); gap: 10px; }
.bill, .stages, .assumptions { margin-top: 20px; }
.year { padding-top: 16px; border-top: 1px solid var(--border); }
:is(.year, .bill, .stages, .assumptions) h2 { margin: 0; font-size: 1.125rem; }

/* The inputs stay in reach while the answers scroll. */
@media (width >= 1200px) {
  .inputs { position: sticky; top: 0; max-height: 100dvh; margin: -4px -10px 0 -4px; padding: 4px 10px 12px 4px; overflow-y: auto; scrollbar-width: thin; }
}

@media (width < 1200px) {
  main {
    grid-template-columns: minmax(0, 1fr) 300px;
    grid-template-areas:
      "verdict verdict"
      "chart handler"
      "inputs inputs"
      "year year"
      "bill bill"
      "stages stages"
      "assumptions assumptions";
    row-gap: 20px;
  }

}

@media (width < 860px) {
  .page { padding-inline: 14px; }
  .masthead { gap: 6px; }
  .masthead h1 { font-size: 1rem; }
  .masthead .ghost { padding-inline: 6px; }

  main {
    grid-template-columns: minmax(0, 1fr);
    grid-template-areas: "verdict" "chart" "inputs" "handler" "year" "bill" "stages" "assumptions";
  }
}
