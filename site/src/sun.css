/* The sun is the thumb of a slider that runs along the top edge. Only the thumb takes a press. */
.sun {
  position: absolute;
  inset: -0.7rem 0 auto;
  width: 100%;
  height: 1.9rem;
  min-height: 0;
  margin: 0;
  appearance: none;
  background: none;
  cursor: ew-resize;
  pointer-events: none;
  filter: drop-shadow(0 0 8px #f7c948);
}

.sun::-webkit-slider-runnable-track { height: auto; background: none }
.sun::-moz-range-track { background: none }
.sun::-moz-range-progress { background: none }

.sun::-webkit-slider-thumb {
  appearance: none;
  box-sizing: border-box;
  width: 1.9rem;
  height: 1.9rem;
  margin: 0;
  border: 3px dotted #e9a820;
  border-radius: 50%;
  background: radial-gradient(closest-side, #ffe184, #f2b32a 76%, transparent 82%) no-repeat;
  box-shadow: none;
  pointer-events: auto;
}

.sun::-moz-range-thumb {
  appearance: none;
  box-sizing: border-box;
  width: 1.9rem;
  height: 1.9rem;
  margin: 0;
  border: 3px dotted #e9a820;
  border-radius: 50%;
  background: radial-gradient(closest-side, #ffe184, #f2b32a 76%, transparent 82%) no-repeat;
  box-shadow: none;
  pointer-events: auto;
}
