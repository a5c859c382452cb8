/* The pass is light in dark mode too, since it's for a camera or a printer. */
.family-pass { padding: 0; background: var(--sheet) }

.page {
  display: grid;
  grid-template:
    "header header" auto
    "stops checklist" 1fr
    "buttons buttons" auto
    / minmax(0, 2fr) minmax(0, 3fr);
  gap: 0.8rem 1.8rem;
  box-sizing: border-box;
  max-width: 64rem;
  margin-inline: auto;
  padding: 1rem 1.5rem;
  font-size: 1rem;
  line-height: 1.25;
  overflow-wrap: anywhere;
}

header {
  grid-area: header;
  display: flex;
  flex-wrap: wrap;
  justify-content: space-between;
  gap: 0.5rem 1.5rem;
  padding-bottom: 0.6rem;
  border-bottom: 2px dashed var(--line);
}

.code { display: grid }
.code strong { font: 700 2.2rem / 1.1 var(--font-code) }

h1 { font-size: 2rem; font-weight: 600 }
h2.eyebrow, button { font-size: 1rem }
h3 { margin: 0.6rem 0 0.15rem; font: 700 1.05rem / 1.2 var(--font-sans) }
p, li, ol, ul { margin: 0 }
ol, ul { padding: 0; list-style: none }

/* Neither column is stretched, so each ends where its last line does. MoreBelow measures that. */
.stops, .checklist { align-self: start }

.stops { grid-area: stops }
.stops li { margin-top: 0.6rem; padding: 0.5rem 0.8rem; border: 1px solid var(--line); border-radius: 14px }
.stops h3 { margin-top: 0; font: 600 1.35rem / 1.15 var(--font-heading) }
.stops p { font-size: 1.1rem }
.stops strong { color: var(--primary-text); white-space: nowrap }

.checklist { grid-area: checklist }
hgroup { display: flex; flex-wrap: wrap; align-items: baseline; gap: 0 1rem }
hgroup p { color: inherit; font-size: 1rem }
label { display: flex; align-items: start; gap: 0.5rem; margin: 0; padding-block: 1px; font: inherit }
input { flex: none; width: 1rem; height: 1rem; margin: 0.1rem 0 0; border-color: currentColor; border-radius: 3px }

footer { grid-area: buttons; display: flex; flex-wrap: wrap; gap: 0.5rem; margin: 0 }

.more-below {
  position: fixed;
  right: 1.5rem;
  bottom: 0.75rem;
  display: flex;
  align-items: center;
  gap: 0.4rem;
  padding: 0.5rem 1.2rem;
  border-radius: 14px;
  background: var(--primary);
  color: var(--primary-foreground);
  font: 700 1.35rem / 1.2 var(--font-sans);
}

@media screen {
  .page { min-height: 100% }
}

/* A tablet on its side has no height to spare, so the checklist runs down beside the buttons. */
@media screen and (min-width: 941px) {
  .page { grid-template-areas: "header header" "stops checklist" "buttons checklist" }
}

@media screen and (max-width: 560px) {
  .page { grid-template: "header" "stops" "checklist" 1fr "buttons" / minmax(0, 1fr) }
}

@media print {
  .family-pass { height: fit-content; background: none }
  .page { padding: 0 }
  footer, .more-below { display: none }
}
