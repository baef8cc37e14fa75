.order-row { display: flex; flex: 1; align-items: center; gap: 0.8rem; min-width: 0 }
.thumbnail {
  flex: none;
  width: 4.5rem;
  padding: 0.25rem;
  border-radius: 0.4rem;
  background: var(--wall);
}
.about { display: grid; flex: 1 }
