.meadow {
  --grass: #9bd06b;
  --sky: #a9dcf7;
  --horizon: #e9f7fd;
  --sun: #ffdf6b;
  --cloud: #fff;
  --hill: #7dbb72;
  --deep-grass: #82bf57;
  --clover: #529b40;
}
@media (prefers-color-scheme: dark) {
  .meadow {
    --grass: #2f5a3c;
    --sky: #161f45;
    --horizon: #3a4a80;
    --sun: #f3efd6;
    --cloud: #4d5a8f;
    --hill: #24463a;
    --deep-grass: #264b31;
    --clover: #4c8d58;
  }
}

/* Everything in the meadow is sized in ems, so it all shrinks together on a phone, or to fit a
   --meadow-height that's set around it. */
.meadow {
  --row-ems: 7;
  container-type: inline-size;
  scroll-margin-block: 4rem;
  isolation: isolate;
  overflow: hidden;
  border-radius: 1.25rem;
  background: linear-gradient(var(--sky), var(--horizon) 5rem);
}
/* A row needs room for the "Dozed" marks under its names. */
.meadow.sleepy { --row-ems: 8.5 }
.meadow > * {
  --ems-high: calc(6.5 + var(--rows) * var(--row-ems) + .75);
  font-size: clamp(.72rem, min(2.3cqi, var(--meadow-height, 100rem) / var(--ems-high)), 1rem);
}

.sky { display: block; width: 100%; height: 6.5em }
.sun { fill: var(--sun) }
.cloud { stroke: var(--cloud); stroke-width: 16; stroke-linecap: round }
.far-hill { fill: var(--hill) }
.near-hill { fill: var(--grass) }

.ground {
  position: relative;
  box-sizing: content-box;
  height: calc(var(--rows) * var(--row-ems) * 1em);
  margin-top: -1px;
  border-bottom: .75em solid var(--deep-grass);
  background: linear-gradient(var(--grass), var(--deep-grass));
}
ul { margin: 0; padding: 0; list-style: none }
.fence { position: absolute; top: -2em; left: 43.5%; width: 13%; overflow: visible; height: calc(100% + 2.5em) }

.patch { position: absolute; inset: 0 54% 0 0 }
.patch.far { inset: 0 0 0 54% }
.sprig, .sprig::before, .sprig::after { position: absolute; width: .42em; height: .42em; border-radius: 50%; background: var(--clover) }
.sprig::before { content: ""; left: -.21em; top: .3em }
.sprig::after { content: ""; left: .21em; top: .3em }

.sign {
  position: absolute;
  top: -5.6em;
  left: calc(50% - 3.4em);
  display: grid;
  justify-items: center;
  width: 6.8em;
  margin: 0;
  padding: .3em;
  border: 2px solid #6f4720;
  border-radius: .5em;
  background: #f3dcae;
  color: #43290f;
  line-height: 1.1;
}
.sign::after { content: ""; position: absolute; top: 100%; width: .55em; height: 1.2em; background: #6f4720 }
.sign strong { display: flex; align-items: center; gap: .15em; font-size: 1.7em }
.sign :global(svg) { width: .8em; height: .8em; color: #26722f; fill: #7ac25a }
.sign small { color: inherit; font-size: max(.8em, .68rem) }

.figure {
  position: absolute;
  display: grid;
  grid-template-columns: 100%;
  justify-items: center;
  width: min(5em, 13cqi);
  margin: 0;
  translate: -50% -40%;
}
.figure.over { transition: left .9s ease-in-out; animation: leap .9s ease-in-out }
@keyframes leap {
  25% { transform: translateY(-2.6em) rotate(-16deg) }
  50% { transform: translateY(-4.2em); z-index: 1 }
  80% { transform: translateY(-1.2em) rotate(12deg) }
}
@media (prefers-reduced-motion: reduce) {
  .figure.over { transition: none; animation: none }
}

.tag, .bubble, .dozed { padding: .05em min(.5em, .9cqi); border-radius: 1em; font-size: max(.78em, .66rem); font-weight: 650; line-height: 1.35; white-space: nowrap }
.tag { max-width: 13.6cqi; overflow: hidden; background: #1f3a1ccc; color: #fff; text-overflow: ellipsis }
.roomy .tag { max-width: 20cqi }
.tag.mine { background: #ffdf6b; color: #3d2f00 }
.dozed { position: absolute; top: calc(100% + 1px); background: #3a4a80; color: #fff }
.bubble { --fill: #fff; position: absolute; bottom: 100%; background: var(--fill); color: #2b2630; box-shadow: 0 1px 2px #0004 }
.bubble::after { content: ""; position: absolute; top: calc(100% - 1px); left: 50%; border: .3em solid transparent; border-top-color: var(--fill) }
.bubble.is-quiet { --fill: #e6f2dc; color: #4c5c45; font-weight: 500 }
.bubble.is-good { --fill: #1f6b2c; color: #fff }
.bubble.is-bad { --fill: #b3261e; color: #fff }
