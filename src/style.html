<style>
  body { font: 16px/1.5 system-ui, sans-serif; color: #1c2430; max-width: 72rem; margin: 0 auto; padding: 1rem 1.5rem 4rem; }
  header { border-bottom: 1px solid #d5dae1; padding-bottom: .75rem; font-weight: 600; }
  header a { color: inherit; text-decoration: none; }
  h2 { margin: 2rem 0 .5rem; font-size: 1.2rem; }
  a { color: #0b57b8; }
  nav a { margin-right: 1.25rem; }
  form { background: #f3f5f8; padding: 1rem; border-radius: .4rem; }
  details { margin-top: 1rem; }
  pre { overflow-x: auto; font-size: .85rem; }
  table { border-collapse: collapse; width: 100%; }
  th, td { text-align: left; vertical-align: top; padding: .35rem .6rem; border-bottom: 1px solid #e3e7ec; }
  th { background: #f3f5f8; font-size: .85rem; }
  tr:target { background: #fff6d6; }
  .number { text-align: right; white-space: nowrap; font-variant-numeric: tabular-nums; }
  .indent { color: #8a94a3; letter-spacing: .3em; }
  .good, .bad { padding: .1rem .5rem; border-radius: .3rem; white-space: nowrap; }
  .good { background: #dcf3e2; color: #14602b; }
  .bad { background: #fde2e0; color: #a11d12; }
</style>
