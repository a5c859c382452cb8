.scene { align-items: start; overflow-wrap: anywhere }
header { grid-column: 1 / -1 }
ol { display: grid; gap: 0.7rem; margin: 0; padding: 0; list-style: none }
button { height: auto; white-space: normal; overflow-wrap: anywhere }
ol:empty { display: none }

.stop {
  margin: 0;
  padding: 0.9rem 1.2rem;
  border: 1px solid var(--line);
  border-radius: 18px;
  background: var(--sheet);
}

h2 { margin: 0; font: 600 1.65rem / 1.15 var(--font-heading) }
h3 { margin: 0.55rem 0 0; color: var(--primary-text); font: 600 1.05rem / 1.3 var(--font-sans) }
.stop p { margin: 0.1rem 0 0; font-size: 0.9rem; line-height: 1.35 }

@media (min-width: 700px) {
  .scene { grid-template-columns: 1.2fr 1fr }
}
