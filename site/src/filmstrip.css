nav {
  display: flex;
  flex: none;
  gap: 8px;
  margin: 0 -16px -12px;
  padding: 4px 16px 12px;
  overflow-x: auto;
  scroll-padding-inline: 60px;
}

button {
  display: flex;
  flex: none;
  flex-direction: column;
  align-items: stretch;
  gap: 2px;
  width: 148px;
  padding: 6px;
  border: 1px solid var(--border);
  border-radius: 8px;
  background: var(--paper);
}

.has-calls button {
  justify-content: flex-start;
  width: 224px;
}

button:hover {
  border-color: var(--moved);
}

.frame-broken, .frame-crashed {
  border-color: var(--bad);
}

button[aria-current] {
  border-color: var(--moved);
  box-shadow: 0 0 0 2px var(--moved);
}

.picture {
  height: 72px;
  pointer-events: none;
}

.caption {
  display: flex;
  align-items: center;
  gap: 5px;
  font: 11px/18px var(--mono);
}

.caption > span {
  overflow: hidden;
  text-overflow: ellipsis;
  white-space: nowrap;
}

.portion {
  color: var(--moved);
  font: 11px/14px var(--mono);
  overflow-wrap: anywhere;
  text-align: start;
  white-space: normal;
}
