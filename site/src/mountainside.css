.mountainside {
  position: relative;
  container-type: inline-size;
  overflow: hidden;
  border-radius: calc(var(--radius) * 2);
  background: var(--rock);
  color: var(--chisel);
  box-shadow: 0 12px 30px -16px #2a1c0c99;
}

.mountainside::after {
  content: "";
  position: absolute;
  inset: 0;
  background: url("/grain.svg"), url("/pines.svg") bottom / 100% 10cqw no-repeat;
  pointer-events: none;
}

.peaks {
  aspect-ratio: 6;
  margin-bottom: -1px;
  background: url("/peaks.svg") 0 0 / 100% 100%, var(--sky);
}

.rock {
  display: grid;
  align-content: center;
  min-height: 42cqw;
  padding: 2cqw 7cqw 10cqw;
  background: url("/crags.svg") 0 0 / 100% 100%, var(--rock);
}
