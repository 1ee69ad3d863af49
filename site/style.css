@import "stet/look";

@palette { color: #0d7d6c; gray: cool }

/* A machine's color says what the plan does with it. */
:root {
  --staying: #9db4d3;
  --leaving: #f7bd55;
  --waiting: #cdb1fa;
  --arrived: #6ddbb6;
  --on-block: #111a27;
}

.pairs { display: grid; grid-template-columns: repeat(auto-fit, minmax(min(15rem, 100%), 1fr)); align-items: start; gap: 1rem; }
.with-chart { display: inline-flex; align-items: center; gap: 0.6rem; vertical-align: middle; }

/* A refusal quotes the figure, which can be of any length. */
.alert { overflow-wrap: anywhere; }
