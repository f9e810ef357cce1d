.stage {
  container: stage / size;
  display: flex;
  flex-direction: column;
  gap: 10px;
  height: 100%;
  padding: 12px 16px;
  background: var(--desk);
}

header {
  display: flex;
  align-items: center;
  gap: 12px;
}

hgroup {
  flex: 1;
  min-width: 0;
}

h2 {
  overflow: hidden;
  font: 600 1.15rem/1.4 var(--mono);
  text-overflow: ellipsis;
  white-space: nowrap;
}

.row {
  --gap: 4px;
  flex-wrap: nowrap;
}

.position {
  color: var(--muted-foreground);
  font-size: 0.8rem;
}

/* Every step keeps room for this, so that the figure doesn't jump on the way into a call. */
.portion {
  height: 1.3rem;
  overflow: hidden;
  color: var(--moved);
  font: 600 0.9rem/1.3rem var(--mono);
  text-overflow: ellipsis;
  white-space: nowrap;
}

.empty {
  flex: 1;
}

.empty pre {
  text-align: start;
}

/* Its height is fixed, so that the figure doesn't change size from one step to the next. */
.findings {
  flex: none;
  height: 5.4rem;
  margin: 0;
  padding: 0 2px;
  overflow-y: auto;
  list-style: none;
}

.findings li {
  display: flex;
  gap: 6px;
  margin: 0;
  line-height: 1.35rem;
}

.findings :global(svg) {
  flex: none;
  height: 1.35rem;
}

@container stage (width < 520px) {
  .segmented {
    display: none;
  }
}

@container stage (height < 520px) {
  .findings {
    height: 4.05rem;
    font-size: 0.85rem;
  }

  .stage > :global(nav) {
    display: none !important;
  }
}
