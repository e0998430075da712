// A repair bench for text that was copied from a paged document.
import icons { Icon }
import widgets/tabs
import widgets/toasts
import widgets/tooltips
import ./bench { Step }
import ./views/paste_step { PasteStep }
import ./views/repair_step { RepairStep }
import ./views/result_step { ResultStep }

view Page() {
  <div class="app step-{bench.step.name}">
    <header class="top">
      <h1><span aria-hidden="true">"¶"</span>"Copied Text Reflow"</h1>
      <Steps/>
      <div class="row tools">
        <button disabled={bench.is_empty} on.click={result_step.copy_output()}>
          <Icon name={icons.clipboard_copy}/>"Copy text"
        </button>
      </div>
    </header>
    <main>
      <tabs.Panel id="steps" class="panel">
        match bench.step {
          :paste => <PasteStep/>
          :headers | :footnotes | :hyphens | :lines => <RepairStep step={bench.step}/>
          :result => <ResultStep/>
        }
      </tabs.Panel>
    </main>
    <toasts.ToastList/>
    <tooltips.Tooltips/>
  </div>
}

view Steps() {
  live locked: List<Int> = if bench.is_empty { Step.all[1..].map(step => Int(step)) } else { [] }

  <tabs.Tabs
    id="steps"
    class="steps"
    aria-label="Steps"
    items={Step.all}
    selected={bench.step}
    disabled={@locked}
    on.select={bench.go_to(value)}
  >
    view label(step) { {step.label} }
  </tabs.Tabs>
}
