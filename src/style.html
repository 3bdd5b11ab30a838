<style>
  :root { color-scheme: light dark; }
  body { font: 1rem/1.5 system-ui, sans-serif; max-width: 72rem; margin: 2rem auto; padding: 0 1rem; }
  h1 { font-size: 1.5rem; }
  dl { display: grid; grid-template-columns: max-content auto; gap: 0 1.5rem; }
  dt { font-weight: 600; }
  dd { margin: 0; }
  table { border-collapse: collapse; width: 100%; font-variant-numeric: tabular-nums; }
  th, td { text-align: left; padding: 0.3rem 0.8rem 0.3rem 0; border-bottom: 1px solid #8886; }
  td:not(:first-child, :nth-child(8), :nth-child(10)) { white-space: nowrap; }
  tr { break-inside: avoid; }
  @page { size: landscape; }
  @media print {
    body { font-size: 10pt; max-width: none; margin: 0; }
    nav { display: none; }
  }
</style>
