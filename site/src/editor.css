.editor {
  --top: 10px;
  flex: 1;
  min-height: 0;
  overflow-y: auto;
}

.sheet {
  position: relative;
  display: grid;
  grid-template-columns: 58px minmax(0, 1fr);
  min-height: 100%;
}

.cursor-line {
  position: absolute;
  inset-inline: 0;
  height: 20px;
  margin-top: var(--top);
  scroll-margin-block: var(--top);
  background: var(--moved-tint);
  box-shadow: inset 3px 0 var(--moved);
}

.margin {
  position: relative;
  margin: var(--top) 0 0;
  padding: 0;
  list-style: none;
}

.margin li {
  position: absolute;
  left: 10px;
  margin: 0;
}

.margin button {
  display: flex;
  align-items: center;
  gap: 3px;
  height: 20px;
  min-height: 0;
  font-size: 13px;
}

/* The field grows with its text and is see-through, so that it scrolls with the marks behind it.
   Its lines have to start and be as high as the marks' do. */
.sheet :global(:is(.code-field, :has(> .code-field), textarea)) {
  --code-max-height: none;
  border: 0 !important;
  border-radius: 0 !important;
  outline: 0 !important;
  box-shadow: none !important;
  background: none !important;
}

.sheet :global(.code-field) {
  position: relative;
}

.sheet :global(:is(.code-layers, textarea)) {
  padding-top: var(--top) !important;
}

.sheet :global(:is(code, .code-line, textarea)) {
  line-height: 20px !important;
}

/* It also fills the pane, so that a click below the last line lands in it. */
.sheet :global(:is(.code-field, .code-layers)) {
  min-height: 100% !important;
  height: 100%;
}
