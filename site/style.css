@import "stet/look";

@palette { color: #1d5fe0 }

:root {
  --mono: ui-monospace, "SF Mono", Menlo, Consolas, "DejaVu Sans Mono", monospace;
  --desk: light-dark(#f4f6fa, #0e1116);
  --paper: light-dark(#fff, #141414);
  --moved: light-dark(#1d5fe0, #7aa7ff);
  --moved-tint: light-dark(#e9f0ff, #1a2740);
  --good: light-dark(#14794a, #62cf96);
  --good-tint: light-dark(#ddf5e7, #12301f);
  --bad: light-dark(#c01d33, #ff8d9a);
  --bad-tint: light-dark(#ffe9eb, #3b171d);
  --lost: light-dark(#8f5200, #f0b65a);
  --lost-tint: light-dark(#fff1d2, #382a10);
}

.app {
  display: flex;
  flex-direction: column;
  height: 100dvh;
}

.app > main {
  flex: 1;
  min-height: 0;
}

.app > .stacked {
  display: grid;
  grid-template: minmax(17rem, 45%) minmax(15rem, 1fr) / minmax(0, 1fr);
}

.writing {
  display: flex;
  flex-direction: column;
  height: 100%;
  min-height: 0;
}

.sign {
  display: inline-grid;
  flex: none;
  place-items: center;
  width: 16px;
  height: 16px;
  border-radius: 50%;
  background: var(--muted);
  color: var(--muted-foreground);
  font: 700 11px/1 var(--font-sans);
}

.sign-holds { background: var(--good-tint); color: var(--good); }
.sign-broken, .sign-crashed { background: var(--bad); color: var(--background); }
.sign-crashed { border-radius: 3px; }
.sign-unreadable { background: var(--lost); color: var(--background); }

.is-crash, .is-broken, .is-dangling { color: var(--bad); }
.is-lost { color: var(--lost); }
