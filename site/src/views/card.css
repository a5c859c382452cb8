.cue {
  grid-template-columns: auto 1fr;
  align-items: center;
  column-gap: clamp(1.5rem, 4vw, 3.5rem);
}

.cue button { justify-self: start }

.card-back {
  display: grid;
  place-items: center;
  width: clamp(6rem, 18vw, 12rem);
  aspect-ratio: 5 / 7;
  margin-inline: 0.6rem;
  border-radius: 18px;
  outline: 1.5px solid #c9d8b480;
  outline-offset: -10px;
  background:
    repeating-linear-gradient(45deg, #ffffff0d 0 1px, transparent 1px 14px),
    repeating-linear-gradient(-45deg, #ffffff0d 0 1px, transparent 1px 14px),
    #244736;
  box-shadow: 0 14px 30px -12px #0008;
  color: #e4ecd2;
  font-size: clamp(2rem, 5.5vw, 3.6rem);
  rotate: -5deg;
}

/* The parent's side is dim, and its type is small, so that it's hard to read from a step away. */
.parents-side {
  display: grid;
  grid-template-columns: minmax(0, 30rem);
  place-content: safe center;
  gap: 0.6rem;
  padding: 1rem;
  background: #111d17;
  /* A press that slides or lingers would otherwise highlight a reply's words. */
  -webkit-user-select: none;
  user-select: none;
}

.face {
  display: grid;
  gap: 0.7rem;
  padding: clamp(1rem, 4vw, 1.8rem);
  border: 1px solid #3c5a49;
  border-radius: 24px;
  background: #1b2f25;
  animation: turn 300ms var(--calm);
}

.face h1 { font-size: 1.55rem; line-height: 1.2 }
.face p { margin: 0 }

/* This line is all that tells one sibling's card from another's, so it has to be easy to read. */
.face .eyebrow { font-size: 1rem; letter-spacing: normal; text-transform: none }

.choices { display: grid; grid-auto-rows: minmax(4.4rem, 1fr); gap: 0.7rem; margin-top: 0.4rem }
.holding-back { display: grid; grid-template: minmax(3.2rem, auto) / 1fr 1fr; gap: 0.7rem }

/* A reply looks the same under a finger or a pointer, since a flash would give it away. */
.reply, .reply:hover, .reply:active {
  width: 100%;
  height: auto;
  padding: 0.6rem 1rem;
  border: 1px solid #6b8a77;
  background: #243c30;
  box-shadow: none;
  color: #e9efe0;
  font-weight: 400;
  line-height: 1.3;
  white-space: normal;
  transform: none;
  translate: none;
  scale: none;
  -webkit-tap-highlight-color: transparent;
}

.choices .reply { justify-content: start; text-align: start }

.margin { display: flex; flex-wrap: wrap; justify-content: space-between }

.answered { justify-items: center; gap: 2rem; text-align: center }
.answered h1 { font-size: 2rem }

@keyframes turn {
  from { transform: perspective(60rem) rotateY(70deg); opacity: 0 }
}

@media (max-width: 560px) {
  .cue { grid-template-columns: 1fr }
}
