input {
  display: block;
  width: 100%;
  min-height: 0;
  height: 2.1rem;
  padding: 0 0.7rem;
  border: 0;
  border-radius: 0;
  background: transparent;
  box-shadow: none;
  font-variant-numeric: tabular-nums;
  text-align: end;
}

input:hover { background: var(--secondary) }

input:focus {
  outline: 2px solid var(--leaf);
  outline-offset: -2px;
  background: var(--success-soft);
}
