/* The thumbs' inner edges point at the values, so that neither ever covers the other. */
.slider {
  --thumb: 16px;
  --from: calc(var(--thumb) + var(--low) * (100% - 2 * var(--thumb)));
  --to: calc(var(--thumb) + var(--high) * (100% - 2 * var(--thumb)));
  --middle: calc((var(--from) + var(--to)) / 2);
  display: grid;
  grid-column: 1 / -1;
  background: linear-gradient(to right, var(--input) var(--from), var(--primary) 0 var(--to), var(--input) 0) center / 100% 2px no-repeat;
}

/* Each input is cut off halfway to the other's thumb, so a press on the track moves the nearer one. */
input { grid-area: 1 / 1; box-sizing: border-box; width: 100%; height: 24px; margin: 0; padding: 0; appearance: none; background: none; outline: none; cursor: pointer; touch-action: pan-y pinch-zoom; }
input:first-child { padding-right: var(--thumb); clip-path: inset(0 calc(100% - var(--middle)) 0 -4px); }
input:last-child { padding-left: var(--thumb); clip-path: inset(0 -4px 0 var(--middle)); }

/* A finger goes through the browser's own track and thumb, which would keep it from zooming. The
   mouse needs the thumb, or a press on its edge would move it. */
input::-webkit-slider-container { pointer-events: none; }
input.under-mouse::-webkit-slider-thumb { pointer-events: auto; }

input::-webkit-slider-runnable-track { height: auto; background: none; }
input::-moz-range-track { background: none; }
input::-webkit-slider-thumb { appearance: none; width: var(--thumb); height: var(--thumb); margin: 0; border: 8px solid var(--primary); border-radius: 50%; }
input::-moz-range-thumb { width: 0; height: 0; border: 8px solid var(--primary); border-radius: 50%; }
input:focus-visible::-webkit-slider-thumb { outline: 2px solid var(--ring); outline-offset: 2px; }
input:focus-visible::-moz-range-thumb { outline: 2px solid var(--ring); outline-offset: 2px; }
