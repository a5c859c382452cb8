.tablet {
  --edge: clamp(1rem, 3vw, 2.5rem);
  display: grid;
  grid-template: "header" auto "main" 1fr "branch" auto "notes" auto / minmax(0, 1fr);
  min-height: 100dvh;
}

.top-bar { grid-area: header }

main {
  grid-area: main;
  place-self: center;
  box-sizing: border-box;
  width: min(100%, 62rem);
  padding: 1.1rem var(--edge);
}

main :global([role="tabpanel"]) { margin: 0; padding: 0 }

.branch { grid-area: branch }
.notes { grid-area: notes; padding: 1rem var(--edge) }

@media (min-width: 941px) {
  .tablet {
    grid-template: "header header" auto "main notes" 1fr "branch branch" auto / minmax(0, 1fr) auto;
  }

  .notes { box-sizing: border-box; width: 17rem; padding: 1rem 1rem 0.5rem; border-left: 1px solid var(--line) }
}
