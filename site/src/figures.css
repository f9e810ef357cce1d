.figures {
  display: flex;
  flex: 1;
  gap: 10px;
  min-height: 0;
}

.figures.stacked {
  flex-direction: column;
}

.hint {
  display: grid;
  place-items: center;
  border-style: dashed;
  background: none;
  color: var(--muted-foreground);
  text-align: center;
}

:where(figure, .hint) {
  position: relative;
  flex: 1;
  min-width: 0;
  min-height: 0;
  margin: 0;
  padding: 14px 2px 1.25rem;
  border: 1px solid var(--border);
  border-radius: 10px;
  background: var(--paper);
}

figcaption {
  position: absolute;
  top: 8px;
  left: 12px;
  margin: 0;
  color: var(--muted-foreground);
  font-size: 0.7rem;
  font-weight: 600;
  letter-spacing: 0.06em;
  text-transform: uppercase;
}

/* This lies in room that both figures keep, so that no box moves when it comes or goes. */
.tangles {
  position: absolute;
  inset: auto 12px 0;
  height: 1.25rem;
  margin: 0;
  overflow-y: auto;
  font-size: 0.8rem;
  line-height: 1.25rem;
}

/* One set of zoom buttons serves both figures. */
#before :global(button) {
  display: none;
}

#after :global(button) {
  width: 26px;
  min-width: 0;
  height: 26px;
  min-height: 0;
  padding: 0;
}

/* There's only room for one figure. */
@container stage (width < 520px) {
  #before, .hint {
    display: none;
  }

  #after {
    padding-bottom: 6px;
  }
}
