<style>
  body { max-width: 40em; margin: 3em auto; padding: 0 1em; font: 1.1rem/1.55 Georgia, serif; }
  h1 { margin-bottom: 0; line-height: 1.2; }
  h2 { margin-top: 2em; padding-top: 1em; border-top: 1px solid #bbb; font-size: 1.2rem; }
  h2, .speaker { break-after: avoid; }
  .speaker { margin-bottom: 0; font-weight: bold; }
  .words { margin-top: 0; white-space: pre-wrap; overflow-wrap: break-word; }
  .mark { font-style: italic; }
  .audience, .mark, .credit { color: #555; }
  .credit { margin: 0.3em 0; font-size: 0.9rem; }
</style>
