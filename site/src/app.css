.tablet {
  --edge: clamp(1rem, 3vw, 2.5rem);
  display: grid;
  grid-template: "header" auto "main" 1fr "branch" auto "notes" auto / minmax(0, 1fr);
  min-height: 100dvh;
}

header {
  grid-area: header;
  display: flex;
  align-items: center;
  gap: 0.5rem 1.5rem;
  padding: 0.6rem var(--edge);
  border-bottom: 1px solid var(--line);
}

.school { display: flex; align-items: center; gap: 0.7rem; white-space: nowrap }
.school p { display: grid; margin: 0; line-height: 1.15 }
.school strong { font: 600 1.25rem / 1.1 var(--font-heading) }
.school small { color: var(--muted-foreground) }

.crest {
  display: grid;
  place-items: center;
  width: 2.4rem;
  height: 2.6rem;
  border-radius: 6px 6px 50% 50%;
  background: var(--primary);
  color: var(--primary-foreground);
  font-size: 1.2rem;
}

main {
  grid-area: main;
  place-self: center;
  box-sizing: border-box;
  width: min(100%, 62rem);
  padding: 1.1rem var(--edge);
}

.branch { grid-area: branch }
.notes { grid-area: notes; padding: 1rem var(--edge) }

@media (min-width: 941px) {
  .tablet {
    grid-template: "header header" auto "main notes" 1fr "branch branch" auto / minmax(0, 1fr) 16rem;
  }

  .notes { padding: 1rem 1rem 0.5rem; border-left: 1px solid var(--line) }
}
