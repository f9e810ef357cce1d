.bar {
  display: flex;
  align-items: center;
  gap: 4px;
  padding: 8px 14px;
  border-bottom: 1px solid var(--border);
}

h1 {
  display: flex;
  align-items: center;
  gap: 8px;
  min-width: 0;
  margin: 0 auto 0 0;
  color: var(--moved);
  font-size: 1.05rem;
  white-space: nowrap;
}

h1 span {
  overflow: hidden;
  color: var(--foreground);
  text-overflow: ellipsis;
}

.group-name {
  margin: 8px 8px 2px;
  color: var(--muted-foreground);
  font-size: 0.75rem;
  font-weight: 600;
}
