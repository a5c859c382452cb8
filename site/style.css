@import "stet/look";

@palette { color: #2c6248; gray: warm }

:root {
  --radius: 14px;
  --font-size: 17px;
  --font-heading: "Iowan Old Style", "Palatino Linotype", Palatino, Georgia, "Liberation Serif", serif;
  --font-code: ui-monospace, Menlo, Consolas, "Liberation Mono", monospace;
  --paper: light-dark(#f8f3e7, #171b18);
  --sheet: light-dark(#fffdf8, #222823);
  --line: light-dark(#ddd3bd, #3b443c);
  --wash: light-dark(#e9eedd, #202b22);
  --calm: cubic-bezier(0.3, 0, 0.2, 1);
}

/* A stray pull on the screen mustn't reload the page, which would lose the family. */
html { overscroll-behavior: none }
body { background: var(--paper) }

/* The clerk is walking, so every control is big enough for a thumb. */
button {
  min-height: 44px;
  touch-action: manipulation;
}

button.large {
  min-height: 56px;
  padding-inline: 1.5rem;
  font-size: 1.15rem;
}

h1 {
  margin: 0;
  font-size: clamp(1.8rem, 2.6vw + 1.2rem, 3.4rem);
  font-weight: 500;
  line-height: 1.08;
  letter-spacing: -0.015em;
  text-wrap: balance;
  outline: none;
}

.eyebrow {
  display: flex;
  align-items: center;
  gap: 0.5em;
  margin: 0;
  color: var(--primary-text);
  font: 700 0.8rem / 1.3 var(--font-sans);
  letter-spacing: 0.08em;
  text-transform: uppercase;
  overflow-wrap: anywhere;
}

.scene {
  display: grid;
  gap: clamp(0.8rem, 2.4vh, 1.6rem);
  animation: arrive 300ms var(--calm);
}

/* A dialog that takes the whole screen, as the cards and the pass do. */
.full-screen {
  box-sizing: border-box;
  width: 100%;
  max-width: none;
  height: 100dvh;
  max-height: none;
  margin: 0;
  border: 0;
  border-radius: 0;
  box-shadow: none;
  animation: none;
}

.lead {
  max-width: 38rem;
  margin: 0;
  color: var(--muted-foreground);
  font-size: 1.15rem;
  line-height: 1.4;
}

@keyframes arrive {
  from { opacity: 0 }
}

@media (prefers-reduced-motion: reduce) {
  *, ::before, ::after { animation: none !important; transition: none !important }
}
