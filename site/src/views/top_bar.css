header {
  display: flex;
  align-items: center;
  gap: 0.5rem 1.5rem;
  padding: 0.5rem var(--edge);
  border-bottom: 1px solid var(--line);
}

.school { display: flex; align-items: center; gap: 0.7rem; white-space: nowrap }
.school p { display: grid; margin: 0; line-height: 1.15 }
.school strong { font: 600 1.25rem / 1.1 var(--font-heading) }
.school small { color: var(--muted-foreground) }

.crest {
  display: grid;
  place-items: center;
  width: 2.4rem;
  height: 2.6rem;
  border-radius: 6px 6px 50% 50%;
  background: var(--primary);
  color: var(--primary-foreground);
  font-size: 1.2rem;
}

.actions { display: flex; gap: 0.5rem; margin-left: auto; white-space: nowrap }

.children { flex: 1; flex-wrap: wrap; gap: 0.3rem; min-width: 0; margin: 0; border: 0; box-shadow: none }

.children :global([role="tab"]) {
  flex: none;
  height: auto;
  margin: 0;
  padding: 0.15rem 0.8rem;
  border: 0;
  border-radius: 12px;
}

.children :global([aria-selected="true"]) {
  background: var(--wash);
  box-shadow: inset 0 0 0 1.5px var(--primary-text);
}

.tab { display: grid; line-height: 1.2; text-align: start }
.tab strong { max-width: 7rem; overflow: hidden; text-overflow: ellipsis }
.tab small { font-size: 0.74rem; font-weight: 400 }

/* Siblings' tabs need the room that Family pass takes, so the school's name gives it up. */
@media (min-width: 941px) and (max-width: 1365px) {
  header:has(.pass):has(:global([role="tab"] + [role="tab"])) .school p { display: none }
}

@media (max-width: 940px) {
  header { flex-wrap: wrap; column-gap: 0.4rem }
  .actions { flex: 1; flex-wrap: wrap; justify-content: end }
  .children { order: 1; flex-basis: 100% }
}

@media (max-width: 560px) {
  .school p { display: none }
  .actions button { padding-inline: 0.6rem }
}
