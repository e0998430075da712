// A repair bench for text that was copied from a paged document.
import icons { Icon }
import widgets/shortcuts { Command }
import widgets/tabs
import widgets/toasts
import widgets/tooltips
import ./bench { Step }
import ./views/paste_step { PasteStep }
import ./views/repair_step { RepairStep }
import ./views/result_step { ResultStep }

type Shortcut = undo | redo

const commands = [
  Command { id: Shortcut.undo, label: "Undo", keys: "mod+z" },
  Command { id: Shortcut.redo, label: "Redo", keys: "mod+shift+z" },
]

view Page() {
  var listener = shortcuts.Listener()

  <div
    class="app step-{bench.step.name}"
    on.keydown={match @listener.press(event, commands) {
      some(:undo) => bench.take_back()
      some(:redo) => bench.do_again()
      none => return
    }}
  >
    <header class="top">
      <h1><span aria-hidden="true">"¶"</span>"Copied Text Reflow"</h1>
      <Steps/>
      <Tools/>
    </header>
    <main>
      <tabs.Panel id="steps" class="panel">
        match bench.step {
          :paste => <PasteStep/>
          :headers | :footnotes | :outline | :hyphens | :lines => <RepairStep step={bench.step}/>
          :result => <ResultStep/>
        }
      </tabs.Panel>
    </main>
    <toasts.ToastList/>
    <tooltips.Tooltips popup_class="tip"/>
  </div>
}

view Steps() {
  live locked: List<Int> = if bench.is_empty { Step.all[1..].map(step => Int(step)) } else { [] }

  <tabs.Tabs
    id="steps"
    class="steps"
    aria-label="Steps"
    items={Step.all}
    selected={bench.step}
    disabled={@locked}
    on.select={bench.go_to(value)}
  >
    view label(step) { {step.label} }
  </tabs.Tabs>
}

view Tools() {
  <div class="row tools">
    <button
      class="ghost icon"
      aria-label="Undo"
      data-tip="Undo"
      disabled={not bench.can_undo}
      on.click={bench.take_back()}
    >
      <Icon name={icons.undo_2}/>
    </button>
    <button
      class="ghost icon"
      aria-label="Redo"
      data-tip="Redo"
      disabled={not bench.can_redo}
      on.click={bench.do_again()}
    >
      <Icon name={icons.redo_2}/>
    </button>
    <button
      aria-label="Copy text"
      disabled={not bench.has_output}
      on.click={result_step.copy_output()}
    >
      <Icon name={icons.clipboard_copy}/><span class="wide-only">"Copy text"</span>
    </button>
  </div>
}
