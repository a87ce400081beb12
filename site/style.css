@import "stet/look";

@palette { color: #1d4473; gray: warm }

:root {
  --radius: 10px;
  --sun: #f0a020;
  --cold: light-dark(#1768b3, #7cc0ff);
  --hot: light-dark(#b4500a, #ffad66);
}

.brand svg { color: var(--sun) }

.two-lines { display: grid; padding-block: 0.2rem }
.two-lines small { color: var(--muted-foreground); font-weight: 400 }
