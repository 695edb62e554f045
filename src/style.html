<style>
  body { font: 16px/1.5 system-ui, sans-serif; color: #1d2430; background: #f4f5f7; margin: 0; }
  main { max-width: 60rem; margin: 0 auto; padding: 1rem; }
  section, .fields { background: white; border: 1px solid #d5d9e0; border-radius: 8px; padding: 1rem; margin: 1rem 0; }
  .fields { display: grid; gap: 0.8rem; max-width: 26rem; }
  label { display: grid; }
  input, select, button { font: inherit; padding: 0.3rem 0.6rem; }
  button { cursor: pointer; }
  dt { color: #566072; }
  dd { margin: 0 0 0.5rem; }
</style>
