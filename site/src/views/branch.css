section {
  padding: 0.8rem var(--edge) 0.6rem;
  background: var(--wash);
  overflow: hidden;
}

ul {
  --leaf: clamp(3.4rem, min(7.4vw, 12vh), 6.5rem);
  display: flex;
  margin: 0.8rem 0 0;
  padding: 0;
  list-style: none;
}

.route {
  position: relative;
  display: flex;
  flex: 4 1 0;
  flex-direction: column;
  align-items: center;
  min-width: 0;
  margin: 0;
  transition: flex-grow 1.1s var(--calm);
}

.twig {
  position: absolute;
  inset: -6px 0 auto;
  width: 100%;
  height: 12px;
  overflow: visible;
}

.twig path {
  fill: none;
  stroke: #75593f;
  stroke-width: 4;
  stroke-linecap: round;
  vector-effect: non-scaling-stroke;
}

.leaf {
  width: var(--leaf);
  max-width: none;
  height: var(--leaf);
  transform-origin: top;
  transition: 1.1s var(--calm);
  transition-property: scale, rotate, opacity, filter;
  rotate: calc(var(--lean) * 5deg);
}

.route:nth-child(odd) { --lean: 1 }
.route:nth-child(even) { --lean: -1 }

span {
  width: 4.8rem;
  height: 2.4em;
  margin-top: 0.25rem;
  font-size: 0.76rem;
  line-height: 1.15;
  text-align: center;
  transition: opacity 0.5s;
}

.out { flex-grow: 1 }
.out span { opacity: 0 }

.out .leaf {
  scale: 0.3;
  rotate: calc(var(--lean) * 20deg);
  opacity: 0.45;
  filter: saturate(0.3);
}

@media (max-width: 940px) {
  ul { --leaf: 3.2rem; display: grid; grid-template-columns: repeat(6, 1fr); row-gap: 0.7rem }
}

@media (max-width: 560px) {
  ul { --leaf: 2.6rem; grid-template-columns: repeat(4, 1fr) }
}
