// The five steps in the middle, which each put a panel of decisions beside the same galley.
import extra/panes { Pane, Panes }
import ../bench { Step }
import ./galley { Galley }
import ./review { Review }

const narrow_screen = "(max-width: 760px)"

const side_by_side = [
  Pane { label: "Decisions", size: 340, least: 260 },
  Pane { label: "Text", least: 360 },
]

const stacked = [
  Pane { label: "Text", least: 120 },
  Pane { label: "Decisions", size: 290, least: 120 },
]

pub view RepairStep(step: Step) {
  var is_narrow = Window.matches_media(narrow_screen)

  task follow_width {
    loop {
      await Window.wait_for(["resize"])
      @is_narrow = Window.matches_media(narrow_screen)
    }
  }

  <Panes
    key={@is_narrow}
    panes={if @is_narrow { stacked } else { side_by_side }}
    is_stacked={@is_narrow}
  >
    view pane(index) {
      if (index == 0) == @is_narrow { <Galley/> } else { <Review step={step}/> }
    }
  </Panes>
}
