<style>
  body { font: 16px/1.5 system-ui, sans-serif; color: #1c2430; max-width: 72rem; margin: 0 auto; padding: 1rem 1.5rem 4rem; }
  header { border-bottom: 1px solid #d5dae1; padding-bottom: .75rem; font-weight: 600; }
  header a { color: inherit; text-decoration: none; }
  h2 { margin: 2rem 0 .5rem; font-size: 1.2rem; }
  a { color: #0b57b8; }
</style>
