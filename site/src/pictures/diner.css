.diner-zigzag { --skin: #f3c9a8; --hair: #d9d6dd; --coat: #8a5aa6; --trim: #fff6e3 }
.diner-corner { --skin: #e9b48c; --hair: #4a2f20; --coat: #3f6fa8; --trim: #c8433b }
.diner-hairpin { --skin: #b87a50; --hair: #4b2a17; --coat: #f0b93c; --trim: #ef6f8f }
.diner-pots { --skin: #f0cda0; --hair: #15121a; --coat: #3f9c94; --trim: #c8433b }
.diner-butter { --skin: #8a5636; --hair: #e6e2da; --coat: #27407a; --trim: #d9ab45 }
.diner-waltz { --skin: #e8bb98; --hair: #f1eee8; --coat: #23222b; --trim: #c8433b }
.diner-critic { --skin: #e4d2c2; --hair: #4b4856; --coat: #37323f; --trim: #b8872b }

.diner { stroke-linecap: round; stroke-linejoin: round }
.chair { fill: #7d2a2a; stroke: #5c1c1e; stroke-width: 5 }
.coat { fill: var(--coat) }
.skin { fill: var(--skin) }
.hair { fill: var(--hair) }
.hat { fill: var(--trim) }
.napkin, .eye { fill: #fffaf0 }
.pupil { fill: #2a1d16 }
.cheek { fill: #e8705f; opacity: 0.28 }
.line { fill: none; stroke: #3c271b; stroke-width: 2.2 }
.mouth { fill: #6d2222; stroke: #6d2222; stroke-width: 2 }
.cutlery { fill: none; stroke: #d5dade; stroke-width: 3.5 }
.beads { stroke: var(--trim); stroke-width: 10 }
.lenses { fill: none; stroke: var(--trim); stroke-width: 2.2 }

@media (prefers-reduced-motion: no-preference) {
  .delighted .hands { animation: cheer 0.22s ease-in-out 8 alternate }
}

@keyframes cheer {
  to { transform: translateY(-14px) }
}
