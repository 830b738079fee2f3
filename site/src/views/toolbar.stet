// The buttons that act on the whole form.
import ../presets { Example }
import ../state

pub view Toolbar() {
  <div class="toolbar">
    <span class="muted" id="examples">"Examples"</span>
    <div class="segmented" role="group" aria-labelledby="examples">
      for example in Example.all {
        <button
          class="small"
          aria-pressed={state.typed == example.entries()}
          on.click={state.show(example.entries())}
        >
          {example.label}
        </button>
      }
    </div>
  </div>
}
