.help {
  width: min(30rem, 100vw);
}

header {
  display: flex;
  align-items: center;
  justify-content: space-between;
}

h2 {
  margin: 0;
}

h3 {
  margin-block: 1.4rem 0.3rem;
  padding-bottom: 0.3rem;
  border-bottom: 1px solid var(--border);
  font-size: 0.95rem;
  text-transform: capitalize;
}

dl, ul {
  display: block;
  margin: 0;
  padding: 0;
}

dt code {
  padding: 0;
  background: none;
  color: var(--moved);
  font: 600 13px/1.4 var(--mono);
}

dt {
  margin-top: 0.55rem;
}

dd {
  margin: 0;
}

.word {
  white-space: nowrap;
}

dl + p, p + p {
  margin-top: 0.7rem;
}

li {
  display: flex;
  align-items: center;
  gap: 8px;
  margin-top: 0.4rem;
}
