.checklist {
  flex: none;
  border-top: 1px solid var(--border);
}

.summary {
  display: flex;
  align-items: center;
  gap: 10px;
  min-height: 3rem;
  padding: 6px 10px;
  background: var(--muted);
  font-weight: 500;
}

.summary p {
  flex: 1;
  margin: 0;
  overflow-wrap: anywhere;
}

.arrow {
  white-space: nowrap;
}

.summary-holds { background: var(--good-tint); }
.summary-broken, .summary-crashed { background: var(--bad-tint); }
.summary-unreadable { background: var(--lost-tint); }

.advice {
  min-height: 2.4rem;
  border-bottom: 1px solid var(--border);
  background: none;
  font-weight: 400;
}

ul {
  max-height: 22vh;
  margin: 0;
  padding: 6px 6px 6px 10px;
  overflow-y: auto;
  list-style: none;
}

ul:empty {
  display: none;
}

li {
  display: flex;
  align-items: center;
  gap: 10px;
  min-height: 28px;
  margin: 0;
}

.rule {
  flex: 1;
  font: 12.5px/1.3 var(--mono);
  overflow-wrap: anywhere;
}

/* There's a pip for the start and for each step. */
.pips {
  display: flex;
  align-items: center;
  gap: 1px;
  max-width: 30%;
}

.pips i {
  flex: 0 1 auto;
  width: 12px;
  height: 7px;
  border-radius: 2px;
  background: var(--border);
}

.pips .pip-holds { background: color-mix(in srgb, var(--good) 55%, transparent); }
.pips .pip-broken { background: var(--bad); }
.pips .current { height: 15px; }

.trace {
  flex: none;
  width: 28px;
}

/* On a phone this is kept short, so that there's room left to write. */
@media (max-width: 839px) {
  .summary {
    min-height: 2.4rem;
    font-size: 0.85rem;
  }

  ul {
    max-height: 4.2rem;
    padding-block: 0;
  }
}
