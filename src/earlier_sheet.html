<!doctype html>
<html lang="en">
<meta charset="utf-8">
<title>Packing sheet</title>
<style>
  body { font: 11pt/1.4 sans-serif; margin: 1.5em; color: #000; }
  h1 { margin: 0; font-size: 18pt; }
  p, ul { margin: 0.4em 0; }
  .totals { font-size: 14pt; font-weight: bold; }
  .warnings { border: 2px solid #b00; padding: 0.4em 2em; font-weight: bold; }
  figure { display: inline-block; width: 47%; margin: 1em 2% 0 0; vertical-align: top; break-inside: avoid; }
  figcaption { font-weight: bold; }
  svg { width: 100%; max-height: 11cm; }
  figure p { margin: 0; text-align: center; font-size: 9pt; }
</style>

<h1>Packing sheet</h1>
<p class="totals">1 carton in 1 layer · 400 mm high with pallet · 33.5 kg with pallet</p>
<p>Pallet 1200 × 1000 × 150 mm, 25 kg. Carton 400 × 300 × 250 mm, 8.5 kg.</p>
<ul class='warnings'><li>1 in loose columns</li></ul>
<p>Layer 1 goes on the pallet. Dashes show the layer below. Each carton gives its distance in mm
from the pallet's left and back edges, and a ! gives its support where that's too little.</p>
<figure>
<figcaption>Layer 1: 1 carton</figcaption>
<svg viewBox="-9 -9 1218 1018">
<rect width="1200" height="1000" fill="#ddd" stroke="#888" stroke-width="3"/>
<g stroke="#000" stroke-width="6"><g class='carton' fill='#fdeec4'><rect x='0' y='0' width='400' height='300'/></g></g>
<g fill="none" stroke="#000" opacity="0.3" stroke-width="3" stroke-dasharray="12"></g>
<g stroke="#d00" stroke-width="9"></g>
<g text-anchor="middle"><text x='200' y='129' font-size='42'>1 loose</text><text x='200' y='181' font-size='42'>0, 0</text></g>
</svg>
<p>front</p>
</figure>

</html>
