<style>
  @page { margin: 14mm }
  body { max-width: 180mm; margin: auto; color: #000; font: 10pt Helvetica, Arial, sans-serif }
  section + section { break-before: page }
  header { margin-bottom: 4mm; padding-bottom: 2mm; border-bottom: 1px solid }
  h1 { margin: 0; font-size: 16pt; overflow-wrap: anywhere }
  h2 {
    display: flex;
    justify-content: space-between;
    margin: 0;
    font-size: 12pt;
    break-after: avoid;
  }
  h2 span { font-weight: normal }
  p { margin: 2mm 0 }
  svg { display: block; width: 145mm; max-width: 100%; height: auto; margin: auto }
  svg, p, .part { break-inside: avoid }
  i { margin-left: 3mm }
  small { display: block; margin-top: 0.5mm; font-size: 9pt }
  .sum, .marks { white-space: nowrap }
  .name { display: flex; gap: 2mm; margin-top: 7mm }
  .name::after { content: ""; flex: 0 1 110mm; border-bottom: 1px solid }
  .part {
    display: grid;
    grid-template-columns: 11mm minmax(0, 1fr) auto;
    gap: 1mm 3mm;
    padding-top: 3mm;
  }
  .part p { margin: 0 }
  .part > div { grid-column: 2 / -1 }
  .room { height: 14mm; border-bottom: 1px dotted }
  .tall { height: 30mm }

  @media screen {
    section { margin-block: 12mm }
  }
</style>
