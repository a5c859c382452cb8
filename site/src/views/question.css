.choices, .holding-back {
  display: grid;
  grid-auto-flow: column;
  grid-auto-columns: 1fr;
  gap: 0.8rem;
}

button {
  width: 100%;
  height: auto;
  white-space: normal;
}

.choices button {
  min-height: clamp(4rem, 12vh, 7.5rem);
  padding: 0.6rem 1rem;
  border: 2px solid var(--primary-text);
  border-radius: 20px;
  background: var(--sheet);
  box-shadow: 0 3px 0 var(--primary-text);
  font-size: 1.35rem;
  font-weight: 600;
  line-height: 1.2;
}

.choices button:active {
  translate: 0 3px;
  box-shadow: none;
}

.holding-back button {
  min-height: 52px;
  border: 1.5px solid var(--line);
  background: none;
  box-shadow: none;
  font-size: 1.05rem;
}

.scene button[aria-current="true"] { background: var(--primary); color: var(--primary-foreground) }

@media (max-width: 560px) {
  .choices { grid-auto-flow: row }
  .choices button { min-height: 3.5rem; font-size: 1.15rem }
}
