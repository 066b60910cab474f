.valley {
  width: 100%;
  height: auto;
  border-radius: calc(var(--radius) * 2);
  background: url("/grain.svg"), url("/valley.svg") 0 0 / 100% 100%, var(--sky) 0 0 / 100% 60%;
  box-shadow: 0 12px 30px -16px #2a1c0c99;
}

line { stroke: #cdbb93; stroke-width: 11; stroke-linecap: round }
circle { fill: #d9a77c }
.limbs { fill: none; stroke: var(--chisel); stroke-width: 3; stroke-linecap: round }
.cloak { fill: #b3461c }
.hat { fill: var(--chisel) }

@media (prefers-reduced-motion: no-preference) {
  #walker { transition: transform 1.2s }
}
