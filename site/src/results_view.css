.podium { --gap: .5rem; padding: 2rem 1rem; background: radial-gradient(circle at 50% 25%, #f5b30150, #7ac25a28 60%); text-align: center; scroll-margin-block: 4rem }
.podium h2 { font-size: 2rem }
.podium :is(h2, p) { max-width: none }
.podium button { height: auto; max-width: 100%; overflow-wrap: anywhere; white-space: normal }
.winners { justify-content: center; padding-top: 1rem }
.winner { position: relative; width: 8rem }
.crown { position: absolute; top: -1.3rem; right: .8rem; width: 2.2rem; height: 2.2rem; color: #a86f00; fill: #ffcf3d }

@media (prefers-reduced-motion: no-preference) {
  .winner { animation: frolic .45s ease-out 8 alternate }
}
@keyframes frolic {
  to { transform: translateY(-.9rem) rotate(-5deg) }
}
