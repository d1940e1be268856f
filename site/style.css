@import "stet/look";
@import "./styles/drawings.css";
@import "./styles/sidebar.css";
@import "./styles/solids.css";
@import "./styles/wraps.css";
@import "./styles/class.css";
@import "./styles/print.css";

@palette { color: #0b7a6e; gray: warm }

/* Each part of the joint has one color, in the drawings and beside its fields. */
:root {
  --radius: 10px;
  --font-sans: ui-rounded, "Nunito", "Segoe UI", Helvetica, Arial, sans-serif;
  --font-heading: var(--font-sans);
  --ink: #46301c;
  --cream: #fff8ea;
  --rule: #ecdcbc;
  --sky: #e6f5fb;
  --post: #fbe6b8;
  --beam: #f6cf8e;
  --tenon: #b94700;
  --housing: #0b7a6e;
  --peg: #8a36b5;
  --reference: #1f6fe0;
  --sheets: #d63384;
  --safe: #1c7a34;
  --unsafe: #cc1f33;
}

.of-tenon { --tint: var(--tenon) }
.of-housing { --tint: var(--housing) }
.of-peg { --tint: var(--peg) }
.of-reference { --tint: var(--reference) }
.of-wood { --tint: #d99a3d }
.of-sheets { --tint: var(--sheets) }
.of-margin { --tint: var(--safe) }

.workbench {
  display: grid;
  grid-template: auto 1fr / 19rem minmax(0, 1fr);
  gap: 0 1rem;
  min-height: 100dvh;
  padding: 0 max(1rem, (100vw - clamp(72rem, 160dvh, 110rem)) / 2) 1rem;
  background: var(--cream);
  color: var(--ink);
}

.masthead { grid-column: 1 / -1; display: flex; flex-wrap: wrap; align-items: center; gap: 0.75rem; padding: 0.75rem 0 }
.masthead hgroup { flex: 1 1 15rem; gap: 0 }
.masthead h1 { margin: 0; font-size: 1.3rem; font-weight: 800 }
.masthead p { margin: 0 }
.masthead .primary { min-width: 10rem }
.masthead .logo { width: 2.75rem; background: none }
.print-controls, .print-controls label { display: flex; align-items: center; gap: 0.5rem }
.print-controls .save-paper { margin-right: 0.4rem; white-space: nowrap }

[role="tab"] { font-weight: 700 }
[role="tabpanel"] { margin: 0; padding: 0.75rem 0 0 }

.boards { display: grid; grid-template-columns: 560fr 380fr; gap: 0.75rem; align-items: start }
.board { min-width: 0; margin: 0; overflow: hidden; border: 1px solid var(--rule); border-radius: 14px; background: white }
.board.main { grid-row: span 2 }
.board.wide { grid-column: 1 / -1 }
.board .in-pane { --background: white; margin: 0 0.8rem 0.5rem }
.lesson { grid-template-columns: 1fr 1fr; align-items: stretch }
.lesson input[type="range"] { flex: 1 }

.board figcaption, .legend {
  display: flex;
  flex-wrap: wrap;
  align-items: center;
  gap: 0.25rem 0.9rem;
  margin: 0;
  padding: 0.45rem 0.8rem;
  color: var(--ink);
  font-size: 0.82rem;
}

.board figcaption > strong { margin-right: auto; font-size: 0.92rem }

.board figcaption small { margin-left: 0.4rem; font-weight: 400 }
.board figcaption label { font-size: inherit }

.key::before {
  content: "";
  display: inline-block;
  width: 0.7em;
  height: 0.7em;
  margin-right: 0.45em;
  border-radius: 0.25em;
  background: var(--tint);
}

/* The verdict is below the drawings, so that it can grow during a drag without moving them. */
.verdict {
  display: flex;
  flex-wrap: wrap;
  align-items: center;
  gap: 0.6rem;
  margin-top: 0.75rem;
  padding: 0.55rem 0.9rem;
  border: 1px solid;
  border-radius: 14px;
  background: #e7f8e6;
  color: var(--safe);
}

.verdict:is(.refused, :has(.caution)) { position: sticky; bottom: 0; z-index: 3 }
.verdict.refused { background: #fff0ee; color: #b01426 }
.verdict > :is(p, div) { flex: 1 1 14rem; margin: 0 }
:is(.verdict, .outcome) > .caution { flex-basis: 100%; padding: 0.3rem 0.6rem; border-radius: 8px; background: #ffedb3; color: #6b4300 }
.verdict ul { max-height: 4.6em; margin: 0; padding: 0; overflow-y: auto; list-style: none }
.verdict li { margin: 0 }

/* The fields and the drawings scroll apart, so that a change can be watched as it's typed. */
@media (min-width: 60.01rem) {
  .workbench { height: 100dvh; grid-template-rows: auto minmax(0, 1fr); padding-bottom: 0 }
  .workbench > :is(aside, main) { position: relative; overflow-y: auto; padding-bottom: 0.75rem; scrollbar-gutter: stable; scrollbar-width: thin }
}

/* In one column, the timbers come before the drawings and the other fields after them. */
@media (max-width: 60rem) {
  .workbench { display: flex; flex-direction: column; gap: 0.5rem }
  .workbench > :is(aside, main) { display: contents }
  .sidebar details + details, .verdict { order: 1 }
}

@media (max-width: 44rem) {
  .boards { grid-template-columns: minmax(0, 1fr) }
  .masthead { gap: 0.5rem }
  .masthead hgroup { flex-basis: 80% }
  .masthead p { display: none }
  .masthead .segmented { margin-left: auto }
  .print-controls, #print button { width: 100% }
  .print-controls { display: grid; grid-template-columns: auto 1fr }
  .print-controls .save-paper { grid-column: 1 / -1 }
  [role="tablist"] { gap: 0.6rem; justify-content: space-between }
  [role="tab"] { flex: 0 1 auto; height: auto; min-height: 2.6rem; font-size: 0.78rem; line-height: 1.15; white-space: normal }
}
