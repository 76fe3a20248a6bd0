canvas {
  display: block;
  width: 100%;
  height: auto;
  aspect-ratio: 3 / 2;
  border-radius: 6px;
  box-shadow: 0 10px 36px #0008;
  cursor: crosshair;
  touch-action: none;
}

/* The sun is placed by this. */
.sheet { position: relative }
