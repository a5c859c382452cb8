.ticket {
  display: grid;
  grid-template-columns: 1.1fr 1fr;
  border: 1px solid var(--line);
  border-radius: 24px;
  background: var(--sheet);
  box-shadow: 0 16px 30px -22px #3b2f1580;
  animation: arrive 300ms var(--calm);
}

header {
  grid-column: 1 / -1;
  display: flex;
  align-items: center;
  justify-content: space-between;
  gap: 1rem;
  padding: 1rem 1.4rem;
  border-bottom: 2px dashed var(--line);
}

h1 { font-weight: 600 }
h1 small { display: inline-block; color: inherit; font-size: 0.62em; font-weight: 400 }
p { margin: 0 }

.form {
  display: grid;
  padding: 0.5rem 1rem;
  border: 2px solid;
  border-radius: 12px;
  color: var(--primary-text);
  line-height: 1.1;
  text-align: center;
  white-space: nowrap;
}

.form strong { font-size: 1.8rem }

.map { margin: 0.9rem }
.details { display: grid; align-content: start; gap: 0.7rem; padding: 1.1rem 1.4rem; font-size: 1.08rem }
.details .muted { font-size: 0.92rem }

.papers { display: grid; gap: 0.5rem; margin: 0; padding: 0; list-style: none }
.papers li { display: flex; gap: 0.6rem; margin: 0; line-height: 1.25 }
.papers :global(svg) { flex: none; margin-top: 0.1em; color: var(--primary-text) }

@media (max-width: 560px) {
  .ticket { grid-template-columns: minmax(0, 1fr) }
  header, .details { padding-inline: 1rem }
}
