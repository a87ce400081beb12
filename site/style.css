@import "stet/look";

@palette { color: #1d4473; gray: warm }

:root {
  --radius: 10px;
  --sun: #f0a020;
  --cold: #1768b3;
  --hot: #b4500a;
  --sky: #d9ebfa;
  --horizon: #f3efe4;
  --glow: #ffe9b0;
  --roof: #e6e0d4;
  --gutter: #a89f90;
}

@media screen and (prefers-color-scheme: dark) {
  :root {
    --cold: #7cc0ff;
    --hot: #ffad66;
    --sky: #15243a;
    --horizon: #1f2226;
    --glow: #4a3a14;
    --roof: #45423d;
    --gutter: #5c574f;
  }
}

.brand svg { color: var(--sun) }

@media print { .screen-only { display: none } }
@media screen { .print-only { display: none } }

/* See views/steady.stet. Nor may a scroll bar that comes and goes move a sheet sideways. */
@media screen {
  .shell { min-height: max(100dvh, var(--least-height, 0px)) }
  .shell > main { margin-top: var(--space-above, 0) }
  html:has(.job-columns) { scrollbar-gutter: stable }
}

/* A model's code or an email address may be long, and have no spaces. */
:is(h1, h2, p, b, dt, .two-lines, .wiring, .link) { overflow-wrap: anywhere }
tbody .link { height: auto; white-space: normal; text-align: start }

.stack > p, form > p { margin: 0 }
section.stack > header { margin: 0 }
.alert { max-width: none }

/* Without their icons, a quote's four buttons fit on one row of a phone. */
@media (max-width: 26rem) { .job-actions > button:not(.icon) svg { display: none } }

.form-dialog { width: 36rem }
.form-dialog .apart { align-self: center; margin-right: auto }
.pairs { display: grid; grid-template-columns: repeat(2, minmax(0, 1fr)); gap: 0.9rem 1rem; align-items: start }

.facts { display: grid; grid-template-columns: auto auto; gap: 0.35rem 1rem; align-items: baseline; margin: 0 }
.facts dt { color: var(--muted-foreground) }
.facts dd { margin: 0; text-align: end; font-variant-numeric: tabular-nums }

.sky {
  border-radius: var(--radius);
  background:
    radial-gradient(18rem 12rem at 100% 0, var(--glow), transparent),
    linear-gradient(var(--sky), var(--horizon));
}

.two-lines { display: grid; padding-block: 0.2rem }
.two-lines small { color: var(--muted-foreground); font-weight: 400 }

/* A string has the same colour on its card and on the roof. */
.wire-1 { --wire: #ffc233 }
.wire-2 { --wire: #4fd6c2 }
.wire-3 { --wire: #c79bff }
.wire-4 { --wire: #a8e05a }
.wire-5 { --wire: #ff9ec7 }
.wire-0 { --wire: #8cc4ff }
