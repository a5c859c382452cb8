.tablet {
  --edge: clamp(1rem, 3vw, 2.5rem);
  display: grid;
  grid-template: "header" auto "main" 1fr "last" auto "branch" auto "notes" auto / minmax(0, 1fr);
  min-height: 100dvh;
}

.top-bar { grid-area: header }

main, .last-answer { place-self: center; box-sizing: border-box; width: min(100%, 62rem) }
main { grid-area: main; padding: 1.1rem var(--edge) }
main:has(+ .last-answer) { padding-block: 0.4rem }
main :global([role="tabpanel"]) { margin: 0; padding: 0 }

.last-answer { grid-area: last; padding-inline: var(--edge) }
.branch { grid-area: branch }
.notes { grid-area: notes; padding: 1rem var(--edge) }

@media (min-width: 941px) {
  .tablet {
    grid-template:
      "header header" auto
      "main notes" 1fr
      "last notes" auto
      "branch branch" auto
      / minmax(0, 1fr) auto;
  }

  .notes { box-sizing: border-box; width: 17rem; padding: 1rem 1rem 0.5rem; border-left: 1px solid var(--line) }
}
