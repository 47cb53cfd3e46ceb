@import "stet/look";

@palette { color: #1f5673; gray: warm }

:root {
  --font-heading: Charter, "Bitstream Charter", "Iowan Old Style", Georgia, "Liberation Serif", serif;
  --radius: 8px;
  /* Each policy keeps its color everywhere: in the chart, the tables and the forms. */
  --expiring: light-dark(#1f5f85, #7dbbe3);
  --renewal: light-dark(#b05a08, #f2a851);
  --desk: light-dark(#f6f3ec, #151412);
}

html { background: var(--desk) }
body { background: none }
h1, h2, h3 { font-family: var(--font-heading) }
.expiring { --side: var(--expiring) }
.renewal { --side: var(--renewal) }
.bad { color: var(--destructive) }
.good { color: var(--success) }

/* The frame */

.page { max-width: 78rem; margin: 0 auto; padding: 0 1.5rem 4rem }
.top { display: flex; align-items: center; gap: 0.5rem 1rem; padding: 0.9rem 0 0.5rem }
.top h1 { display: flex; align-items: center; gap: 0.5rem; margin: 0; font-size: 1.3rem; white-space: nowrap }
.top h1 svg { color: var(--primary-text) }
.top .client {
  margin: 0; padding-left: 1rem; border-left: 1px solid var(--border); color: var(--muted-foreground);
  overflow: hidden; text-overflow: ellipsis; white-space: nowrap;
}
.tools { display: flex; gap: 0.15rem; margin-left: auto }

.block { margin-top: 2.25rem }
.block > h2 { margin: 0 0 0.75rem; font-size: 1.35rem }
.block > h2:has(+ .lead) { margin-bottom: 0.15rem }
.lead { margin: 0 0 0.9rem; color: var(--muted-foreground) }
.sheet { padding: 1.25rem; border: 1px solid var(--border); border-radius: 12px; background: var(--card) }
:is(.sheet, .paper) :is(table, tr, th, td, :has(> table)) { background: none }
.nothing-yet { display: grid; justify-items: center; padding-block: 4rem; text-align: center }

/* The verdict */

.verdict { display: flex; flex-wrap: wrap; align-items: center; justify-content: space-between; gap: 1rem 2.5rem; margin: 1.5rem 0 }
.news { flex: 1 1 28rem }
.headline { margin: 0; font: 600 clamp(1.35rem, 2.3vw, 1.85rem) / 1.25 var(--font-heading) }
.headline span { display: block }
.together p { margin: 0.5rem 0 0; font: 1.1rem / 1.35 var(--font-heading) }
.together .muted { margin-top: 0.15rem; font: 0.82rem / 1.5 var(--font-sans); overflow-wrap: anywhere }
.premiums { display: flex; gap: 1.75rem; margin: 0 }
.premiums div { padding-left: 0.75rem; border-left: 3px solid var(--side) }
.premiums dt, .premiums .muted { font-size: 0.8rem; color: var(--muted-foreground) }
.premiums dd { margin: 0 }
.premiums dd:first-of-type { font-size: 1.4rem; font-weight: 600; font-variant-numeric: tabular-nums }

/* Terms */

.terms { display: grid; grid-template-columns: minmax(0, 1fr); gap: 0.5rem }
/* An amount moves to the next line before a name's word breaks, so only one that can't fit does. */
.term { display: flex; flex-wrap: wrap; align-items: baseline; gap: 0 0.75rem; text-align: left; overflow-wrap: break-word }
.term > * { min-width: 0 }
.term-name { flex: 1 1 min-content; font-weight: 550 }
.term-amount { margin-left: auto; text-align: right; font-variant-numeric: tabular-nums }
.term small { flex-basis: 100%; font-weight: 400; color: var(--muted-foreground); font-size: 0.8rem }

.before-after { display: grid; grid-template-columns: 1fr 1fr; gap: 0.75rem 1.5rem; font-size: 0.9rem }
.before-after > div { padding-left: 0.75rem; border-left: 3px solid var(--side) }
.before-after .side { margin: 0 0 0.2rem; font: 600 0.7rem var(--font-sans); letter-spacing: 0.06em; text-transform: uppercase; color: var(--side) }

/* Changes */

.changes { display: grid; grid-template-columns: 19rem minmax(0, 1fr); gap: 1.25rem; align-items: start }
.change-list { display: grid; gap: 0.4rem }
.change-list h2 { display: flex; align-items: baseline; justify-content: space-between; margin: 0.9rem 0 0.1rem; font-size: 1.1rem }
.change-list h2:first-child { margin-top: 0 }
h2 small { font: 400 0.85rem var(--font-sans); color: var(--muted-foreground) }
.change {
  display: grid; grid-template-columns: minmax(0, 1fr) auto; gap: 0.15rem 0.5rem; align-items: center; justify-items: start;
  width: 100%; padding: 0.55rem 0.75rem; border: 1px solid var(--border); border-radius: 10px; background: var(--card); text-align: left;
}
.change:hover { border-color: var(--input) }
.change[aria-current="true"] { border-color: var(--primary); box-shadow: inset 3px 0 0 var(--primary), 0 0 0 1px var(--primary) }
.change-name { font-weight: 600; overflow-wrap: anywhere }
.change-amount { justify-self: end; font-weight: 600; font-variant-numeric: tabular-nums }
.change small { color: var(--muted-foreground) }
.change .badge { justify-self: end; font-size: 0.72rem }
.detail { display: grid; grid-template-columns: minmax(0, 1fr); gap: 1.1rem }
.detail > h2 { margin: 0; font-size: 1.35rem }

.detail h3 { margin: 0 0 0.4rem; font-size: 1.05rem }
h3 small { margin-left: 0.4rem; font: 400 0.78rem var(--font-sans); color: var(--muted-foreground) }

.decision { display: grid; gap: 0.5rem; align-content: start }
.decision h3, .decision p { margin: 0 }
.standing { font-size: 0.88rem }
.option {
  display: flex; gap: 0.6rem; align-items: start; padding: 0.6rem 0.7rem;
  border: 1px solid var(--border); border-radius: 10px; cursor: pointer;
}
.option input { flex: none; margin-top: 0.15rem }
.option small { display: block; font-weight: 400; color: var(--muted-foreground) }
.option:hover { border-color: var(--input) }
.option:has(:checked) { border-color: var(--success); background: var(--success-soft) }

/* The chart and its samples */

.explorer { display: grid; grid-template-columns: minmax(0, 5fr) minmax(0, 3fr); gap: 1rem 1.5rem }
.explorer figure { margin: 0 }
.explorer figcaption { font-size: 0.78rem; text-align: center; color: var(--muted-foreground) }
.legend { display: flex; flex-wrap: wrap; gap: 0.1rem 1.1rem; margin: 0 0 0.3rem; padding: 0; list-style: none; font-size: 0.8rem }
.legend li { display: flex; align-items: center; gap: 0.4rem; margin: 0 }
.legend li::before { content: ""; width: 1.2rem; border-top: 3px solid var(--side) }
.legend .quoted::before { border-top: 2px dashed var(--side) }
.chart { display: block; width: 100%; overflow: visible; cursor: ew-resize; touch-action: pan-y; user-select: none }
.chart text { font-size: 12px; fill: var(--muted-foreground) }
.chart .rule { stroke: var(--border) }
.chart .marker { stroke: var(--foreground); stroke-dasharray: 2 3; opacity: 0.55 }
.chart polyline { fill: none; stroke: var(--side); stroke-width: 2.25; stroke-linejoin: round }
/* The expiring line is the wider, so that it still shows where the renewal's lies on top of it. */
.chart polyline.expiring { stroke-width: 4.5 }
.chart polyline.quoted { stroke-width: 1.5; stroke-dasharray: 5 4 }
.chart circle { fill: var(--side); stroke: var(--card); stroke-width: 1.5 }
.chart .shortfall { fill: var(--destructive); opacity: 0.14 }
.chart .surplus { fill: var(--success); opacity: 0.16 }
.chart .gap { font-size: 15px; font-weight: 700; fill: currentColor; stroke: var(--card); stroke-width: 3; paint-order: stroke }

.samples { display: grid; grid-template-columns: repeat(auto-fill, minmax(3.9rem, 1fr)); gap: 0.5rem 0.3rem }
.sample {
  position: relative; display: grid; justify-items: center; gap: 0; padding: 0.3rem 0;
  border: 1px solid var(--border); border-radius: 8px; font-size: 0.85rem; font-weight: 600; white-space: nowrap;
}
.sample small { font-size: 0.75rem; font-weight: 400 }
.sample:hover { border-color: var(--input) }
.sample[aria-pressed="true"] { border-color: var(--primary); background: var(--selected) }
.sample.turning::before { content: ""; position: absolute; top: -4px; width: 7px; height: 7px; border-radius: 50%; background: var(--foreground) }
.turn { margin: 0.45rem 0 0; font-size: 0.85rem; color: var(--muted-foreground) }

/* The grid of perils and items */

.survey td, .survey th { height: auto; padding: 2px; border: 0; text-align: center }
.survey th { padding-bottom: 0.4rem }
.survey :is(td, th):first-child { padding-right: 0.5rem; text-align: left; white-space: nowrap }
.survey .cell {
  display: block; width: 100%; min-width: 6rem; padding: 0.4rem 0.3rem; border-radius: 6px;
  font-size: 0.85rem; text-align: center; white-space: nowrap; font-variant-numeric: tabular-nums;
}
.survey button.cell { background: var(--muted); color: var(--muted-foreground) }
.survey .cell.more { background: var(--success-soft); color: var(--success) }
.survey .cell.less { background: var(--destructive-soft); color: var(--destructive); font-weight: 600 }
.survey .cell.deep { background: light-dark(#b4372f, #a3322b); color: #fff }
.survey button.cell:hover { box-shadow: 0 0 0 1px var(--input) }
.survey button.cell[aria-pressed="true"] { box-shadow: 0 0 0 2px var(--foreground) }

.workbench { display: grid; grid-template-columns: repeat(auto-fit, minmax(min(28rem, 100%), 1fr)); gap: 1.25rem; align-items: start }
.workbench .explorer { display: block }
.own-loss > p { margin: 0 }
.own-loss .fields { grid-template-columns: repeat(auto-fill, minmax(9rem, 1fr)) }

/* Entering the policies */

.heading { display: flex; flex-wrap: wrap; align-items: center; justify-content: space-between; gap: 0.25rem 1rem; margin-bottom: 0.5rem }
.heading h2, .heading h3 { margin: 0 }
.heading h2 { font-size: 1.35rem }
.fields { display: grid; grid-template-columns: repeat(auto-fit, minmax(min(11rem, 100%), 1fr)); gap: 0.75rem; align-items: start }
.client-sheet { display: grid; grid-template-columns: minmax(0, 1fr); gap: 0.9rem }
.client-sheet > label { max-width: 24rem }

.policies { display: grid; grid-template-columns: repeat(auto-fit, minmax(min(24rem, 100%), 1fr)); gap: 1.25rem }
.policy { display: grid; grid-template-columns: minmax(0, 1fr); gap: 1rem; align-content: start; border-top: 4px solid var(--side) }
.policy > h2 { margin: 0; font-size: 1.35rem; color: var(--side) }
.group .heading { margin-bottom: 0.15rem; border-bottom: 1px solid var(--border) }
.group h3 { font-size: 1rem }
.group p { margin: 0.3rem 0 0; font-size: 0.9rem }
.entry { display: block; width: calc(100% + 1rem); margin: 0 -0.5rem; padding: 0.4rem 0.5rem; border-radius: 8px; font-size: 0.92rem; text-align: left }
.entry:hover { background: var(--secondary) }
.entry del { display: block; color: var(--muted-foreground); background: none }
.deleter, .term-note { display: block; font-size: 0.8rem; color: var(--warning) }
.amendments { gap: 0.25rem }
.entry .amendments { margin-top: 0.2rem; padding-left: 0.75rem; border-left: 2px solid var(--border) }

dialog.editor { width: min(42rem, 100vw - 1.5rem); max-width: none; padding: 1.5rem }
.editor form { display: grid; grid-template-columns: minmax(0, 1fr); gap: 1rem }
.editor h2, .editor p { margin: 0 }
/* An endorsement's form can be long, so its buttons and any mistake stay in sight. */
.editor footer {
  position: sticky; bottom: -1.5rem; display: flex; flex-wrap: wrap; justify-content: end; gap: 0.5rem;
  margin: 0 -1.5rem -1.5rem; padding: 0.9rem 1.5rem; border-top: 1px solid var(--border); background: var(--popover);
}
.editor footer .alert { flex: 1 0 100% }
.editor footer .remove { margin-right: auto; color: var(--destructive) }
.added { display: grid; gap: 0.75rem; padding: 0.75rem 1rem 1rem; border: 1px solid var(--border); border-radius: 10px }
.added .heading { margin-bottom: -0.6rem }
.added h3 { font-size: 1.05rem }
.deleted-terms { display: grid; gap: 0.35rem }
fieldset.toggles { display: flex; flex-flow: row wrap; gap: 0.35rem; min-width: 0; margin: 0; padding: 0; border: 0 }
.toggles legend { margin-bottom: 0.35rem; padding: 0 }
.toggles label {
  display: flex; align-items: center; gap: 0.4rem; margin: 0; padding: 0.25rem 0.7rem 0.25rem 0.5rem;
  border: 1px solid var(--border); border-radius: 1rem; font-size: 0.85rem; font-weight: 400; cursor: pointer;
}
.toggles label:has(:checked) { border-color: var(--primary); background: var(--selected) }

/* Worked examples */

.outcome { margin: 0; font: 1.15rem var(--font-heading) }
.damages { margin: 0.15rem 0 0.4rem; font-size: 0.82rem; color: var(--muted-foreground) }
.figure { white-space: nowrap }
.reason { display: block; font-size: 0.75rem; color: var(--muted-foreground) }
.total { font-weight: 700 }
:is(.worked, .items, .paper) :is(td, th) { min-width: 0; white-space: normal }
/* The policies' columns are equal, or one with a long list of items would squeeze the other. */
.coverages th:nth-child(odd) { width: 38% }
.coverages .terms { padding-right: 1rem }

/* The client's report */

.report-controls { display: grid; grid-template-columns: 1fr 2fr auto; gap: 0.75rem; align-items: start; max-width: 54rem; margin: 1.5rem auto 1.25rem }
.report-controls > button { margin-top: 1.6rem }
.report-controls textarea { min-height: 0 }
.report-controls .alert { grid-column: 1 / -1; margin: 0 }
.paper { max-width: 54rem; margin: 0 auto; padding: 3rem 3.25rem; border-radius: 4px; background: #fff; color: var(--foreground); box-shadow: 0 1px 3px #0002, 0 10px 30px #0001 }
.paper > header { padding-bottom: 0.75rem; border-bottom: 2px solid var(--foreground) }
.paper h2 { margin: 0; font-size: 1.8rem }
.paper h3 { margin: 1.9rem 0 0.3rem; font-size: 1.25rem; break-after: avoid }
.paper .news { flex-basis: 100% }
.paper .headline { font-size: 1.3rem }
.paper > footer { margin-top: 2rem; font-size: 0.78rem; color: var(--muted-foreground); break-inside: avoid }
.byline { margin: 0.25rem 0 0; color: var(--muted-foreground) }
.advice { margin: 0; white-space: pre-wrap; overflow-wrap: anywhere }
.case { margin: 0.5rem 0 1.75rem }
.case > * + * { margin-top: 0.7rem }
.case h4 { display: flex; flex-wrap: wrap; align-items: baseline; gap: 0 0.5rem; margin: 0; font-size: 1.05rem }
.case h4 small { font: 400 0.85rem var(--font-sans); color: var(--muted-foreground) }
.case h4 .badge { margin-left: auto; font-family: var(--font-sans) }
.case .outcome { font-size: 1.05rem }
.aftermath { margin-bottom: 0; font-size: 0.88rem }
.aftermath + .aftermath { margin-top: 0.1rem }
.case, .whole, .paper tr { break-inside: avoid }

@page { margin: 16mm }

@media print {
  html { background: none; font-size: 13px }
  .top, [role="tablist"], .report-controls, .screen-only { display: none }
  .page, .paper { max-width: none; padding: 0; box-shadow: none }
  .paper td { height: auto; padding-block: 0.25rem }
}

@media screen and (max-width: 68rem) {
  .explorer { grid-template-columns: minmax(0, 1fr) }
}

@media screen and (max-width: 56rem) {
  .changes { grid-template-columns: minmax(0, 1fr) }
}

@media screen and (max-width: 40rem) {
  .paper { padding: 1.25rem 1rem }
  .report-controls { grid-template-columns: 1fr }
  .report-controls > button { margin: 0 }
  .before-after { grid-template-columns: 1fr }
  .page { padding: 0 0.9rem 3rem }
  .top { gap: 0 }
  .top h1 span { position: absolute; clip-path: inset(50%) }
  .top .client { padding-inline: 0.5rem; border: 0 }
  .tools { gap: 0 }
  .sheet { padding: 0.9rem }
  .worked :is(td, th) { padding-inline: 0.2rem; font-size: 0.78rem }
  .worked .reason { font-size: 0.68rem }
  .survey :is(td, th) { min-width: 0; font-size: 0.8rem }
  .survey .cell { min-width: 5.2rem; font-size: 0.78rem }
  .chart text { font-size: 16px }
  .chart .gap { font-size: 20px }
}
