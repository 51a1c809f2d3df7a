/* It stays in view when a short window scrolls to the panel's button. */
.broken-link {
  position: sticky;
  top: 0;
  z-index: 5;
  display: flex;
  align-items: center;
  justify-content: space-between;
  gap: 8px;
  margin-bottom: 8px;
  padding: 6px 6px 6px 14px;
  border: 1px solid var(--yours);
  border-radius: 10px;
  background: var(--panel);
}

strong { color: var(--yours) }
