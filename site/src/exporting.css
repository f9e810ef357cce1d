.export {
  display: flex;
  flex-direction: column;
  gap: 12px;
  width: min(1120px, 96vw);
  max-width: none;
  height: min(780px, 94dvh);
}

.export > * {
  margin-block: 0;
}

header, footer {
  display: flex;
  flex-wrap: wrap;
  align-items: center;
  justify-content: flex-end;
  gap: 8px;
}

h2, select, footer p {
  width: auto;
  margin: 0 auto 0 0;
}

.detail {
  margin: 0;
}

/* On a phone, this wraps and stays beside the choice of figures. */
footer p {
  flex: 1 1 10rem;
}

.panel {
  display: flex;
  flex: 1;
  flex-direction: column;
  gap: 12px;
  min-height: 0;
  padding: 0;
}

pre {
  font: 13px/1.15 var(--mono);
  white-space: pre;
}

.preview {
  margin: 0;
  flex: 1;
  min-height: 0;
  overflow: auto;
  border: 1px solid var(--border);
  border-radius: 8px;
  background: var(--desk);
}

.alert {
  margin: 0;
}

canvas {
  display: block;
  max-width: 100%;
  margin: auto;
}

.one-row canvas {
  max-width: none;
}
