@import "stet/look";

@palette { color: #1d4473; gray: warm }

:root {
  --radius: 10px;
  --sun: #f0a020;
  --cold: light-dark(#1768b3, #7cc0ff);
  --hot: light-dark(#b4500a, #ffad66);
}

.brand svg { color: var(--sun) }

.two-lines { display: grid; padding-block: 0.2rem }
.two-lines small { color: var(--muted-foreground); font-weight: 400 }

/* A string has the same colour on its card and on the roof. */
.wire-1 { --wire: #ffc233 }
.wire-2 { --wire: #4fd6c2 }
.wire-3 { --wire: #c79bff }
.wire-4 { --wire: #a8e05a }
.wire-5 { --wire: #ff9ec7 }
.wire-0 { --wire: #8cc4ff }
