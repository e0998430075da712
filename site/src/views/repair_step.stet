// The four steps in the middle, which share one galley.
import ./galley { Galley }

pub view RepairStep() {
  <Galley/>
}
