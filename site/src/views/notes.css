aside {
  display: grid;
  grid-template-columns: repeat(auto-fit, minmax(10rem, 1fr));
  align-content: start;
  align-items: start;
  gap: 0.9rem 1.5rem;
}

section { display: grid; grid-template-columns: minmax(0, 1fr) }
section h2 { margin-bottom: 0.35rem }
section p { margin: 0.2rem 0 0.6rem; font-size: 0.88rem; line-height: 1.35 }

.name { display: flex; gap: 0.2rem; margin-bottom: 0.35rem }
.name input { flex: 1; width: 0; min-height: 44px; background: var(--sheet) }
.name button { min-width: 44px }

.note {
  display: flex;
  align-items: center;
  justify-content: space-between;
  gap: 0.5rem;
  width: 100%;
  padding: 0.15rem 0.6rem;
  border-radius: 10px;
  font-size: 0.94rem;
  line-height: 1.2;
  text-align: start;
}

.note small { display: block; font-size: 0.74rem }
.note small, .note :global(svg) { flex: none; color: var(--muted-foreground) }
.note[aria-current="true"] { background: var(--sheet); box-shadow: 0 0 0 2px var(--primary-text) }
.sealed { background: var(--wash) }

.stack button { width: 100%; height: auto; white-space: normal; overflow-wrap: anywhere }

/* On an upright tablet the notes are below the leaves, with room for only three rows. */
@media (min-width: 561px) and (max-width: 940px) {
  aside { grid-template-columns: repeat(3, minmax(0, 1fr)); column-gap: 1rem }
  .own { grid-area: 1 / 1 / 2 / 3; grid-template-columns: subgrid }
  .own > :nth-child(2) { grid-column-start: 1 }
  .own > p { grid-column-end: 3 }
  .sealed { grid-area: 1 / 2 }
  .household { grid-area: 1 / 3 }
}
