.welcome { display: grid; grid-template-columns: 1fr 1fr; align-items: center; min-height: 100dvh }
.pitch {
  position: relative; align-self: stretch; display: grid; gap: 1rem; align-content: center;
  padding: 3rem 4rem 14rem; color: white; background: linear-gradient(#07304b, #0b5c8a);
}
.pitch > :global(svg:first-child) { width: 3rem; height: 3rem; color: #f6c453 }
h1 { margin: 0; font-size: 2.4rem; line-height: 1.1; color: inherit }
p { margin: 0; max-width: 28rem; font-size: 1.15rem; color: #d5e8f4 }
.sea { position: absolute; bottom: 0; left: 0; width: 100%; height: auto }
.rig { fill: none; stroke: #f6c453; stroke-width: 2.5; stroke-linejoin: round; stroke-linecap: round }
.wave { fill: #2a83b6; opacity: 0.75 }

@media (max-width: 52rem) {
  .welcome { grid-template-columns: 1fr; align-content: start; gap: 1.5rem; padding-bottom: 2rem }
  .pitch { padding: 1.5rem 1.5rem 30vw }
  .pitch > :global(svg:first-child) { display: none }
  h1 { font-size: 1.7rem }
  p { font-size: 1rem }
}
