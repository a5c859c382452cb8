.lawn {
  --marker: #b8431c;
  display: grid;
  place-items: center;
  border-radius: 16px;
  background: #d9e5bf;
}

svg { width: 100%; max-height: max(15rem, 37vh) }
text { fill: #44524a; font-weight: 700; text-anchor: middle; dominant-baseline: central }

.paving { fill: none; stroke: #f7f0dc; stroke-width: 22; stroke-linecap: round }
.gate { font-size: 12px }
.here { fill: var(--marker); stroke: white; stroke-width: 2.5 }
.door { fill: #66756b }
.door.open { fill: var(--marker); stroke: white; stroke-width: 3 }

.way {
  fill: none;
  stroke: var(--marker);
  stroke-width: 5;
  stroke-linecap: round;
  stroke-dasharray: 0 10;
  animation: walk 1.2s linear 4;
}

.sign { font-size: 14px }
.sign circle { fill: #fffdf8; stroke: #a9b394; stroke-width: 1.5 }
.chosen { font-size: 25px }
.chosen circle { fill: var(--marker); stroke: white; stroke-width: 3 }
.chosen text { fill: white }

@keyframes walk {
  to { stroke-dashoffset: -10 }
}
