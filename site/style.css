@import "stet/look";

@palette { color: #0d7d6c; gray: cool }

/* A machine's color says what the plan does with it. */
:root {
  --staying: #9db4d3;
  --leaving: #f7bd55;
  --waiting: #cdb1fa;
  --arrived: #6ddbb6;
  --on-block: #111a27;
}
