<style>
  @page { size: portrait; margin: 12mm }
  body { font: 11pt/1.4 sans-serif; color: #222; max-width: 180mm; margin: 0 auto }
  svg { display: block }

  /* Both sides are centered, below headers of one height, so that they line up on the paper. */
  .side { break-after: page }
  .side header { height: 26mm; overflow: hidden; text-align: center }
  .side svg { margin: 0 auto }

  .recipe { break-inside: avoid }
  figure { display: inline-block; vertical-align: top; width: 40mm; margin: 0 3mm 3mm 0 }
  figcaption { font-size: 9pt }
</style>
