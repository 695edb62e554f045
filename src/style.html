<style>
  body { font: 16px/1.5 system-ui, sans-serif; color: #1d2430; background: #f4f5f7; margin: 0; }
  main { max-width: 60rem; margin: 0 auto; padding: 1rem; }
  section, .fields { background: white; border: 1px solid #d5d9e0; border-radius: 8px; padding: 1rem; margin: 1rem 0; }
  .fields { display: grid; gap: 0.8rem; max-width: 26rem; }
  .fields p { margin: 0; }
  .hours { max-width: 26rem; }
  label { display: grid; }
  input, select, button { font: inherit; padding: 0.3rem 0.6rem; }
  button { cursor: pointer; }
  dt { color: #566072; }
  dd { margin: 0 0 0.5rem; }
  h2 { margin: 0; font-size: 1.2rem; }
  nav { display: flex; flex-wrap: wrap; gap: 1.5rem; align-items: center; }
  table { width: 100%; border-collapse: collapse; }
  th, td { text-align: left; padding: 0.3rem 0.6rem 0.3rem 0; border-top: 1px solid #e4e7ec; overflow-wrap: anywhere; }
  small { color: #566072; font-weight: normal; }
  .running { border: 2px solid #1f7a4d; }
  .notice { background: #fff4d6; border: 1px solid #e0c36b; border-radius: 8px; padding: 0.5rem 1rem; }
  .late { color: #b3261e; }
  #unsent-mail { border-color: #b3261e; max-height: 16rem; overflow-y: auto; }
</style>
