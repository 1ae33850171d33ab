<style>
  @page { margin: 14mm }
  body { max-width: 180mm; margin: auto; color: #1c2430; font: 9.5pt Helvetica, Arial, sans-serif }
  section + section { break-before: page }
  svg { display: block; width: 145mm; max-width: 100%; height: auto; margin: 0 auto 3mm }
  table { width: 100%; border-collapse: collapse }
  tr { break-inside: avoid }
  th, td { padding: 1mm 2mm; border: 1px solid #b9bfc8; text-align: left; vertical-align: top }
  i { margin-left: 3mm }
  small { display: block; font-size: 8.5pt; font-weight: normal }
  .sum { white-space: nowrap }
  .blank { width: 26%; height: 9mm }

  @media screen {
    section { margin-block: 12mm }
  }
</style>
