<style>
  @page { margin: 10mm; }
  body { font: 11pt/1.4 sans-serif; margin: 0; color: #000; }
  @media screen { body { margin: 1.5em; } }
  h1 { margin: 0; font-size: 18pt; }
  h2 { margin: 0.4em 0; font-size: 11pt; }
  p, ul { margin: 0.4em 0; }
  .totals { font-size: 14pt; font-weight: bold; }
  .warnings { border: 2px solid #b00; padding: 0.4em 2em; font-weight: bold; }
  figure { display: inline-block; width: 47%; margin: 1em 2% 0 0; vertical-align: top; break-inside: avoid; }
  figcaption { font-weight: bold; }
  svg { width: 100%; max-height: 11cm; }
  figure p { margin: 0; text-align: center; font-size: 9pt; }
  figure.wide { display: block; width: 100%; margin-right: 0; }
  .wide svg { max-height: 25cm; }
  .cartons { columns: 3; padding: 0; list-style: none; font-size: 8pt; }
  .cartons li { break-inside: avoid; }
</style>
