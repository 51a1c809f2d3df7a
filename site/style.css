@import "stet/look";

@palette { color: #f2b544; gray: cool }

:root {
  --yours: #ffc454;
}

body { background: #0a0f20 }
main { display: grid; height: 100dvh }
