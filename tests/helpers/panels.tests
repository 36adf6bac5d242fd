// The tooling and the panel that the tests of plans share.

import stipple { Cells, Drawing, Settings, Tooling }
import ./drawings { pin, settled }
import ./scene { Scene }

pub fn tooling(gap: Cells = 0, margin: Cells = 0, pin_drill: Cells? = none) -> Tooling {
  Tooling.new([1, 1.5, 2], gap, margin, pin_drill)
}

pub fn owners_tooling() -> Tooling {
  Tooling.new([1.5, 2, 2.5, 3, 3.5], gap: 1.5, margin: 2, pin_drill: 4)
}

// This is README.md's panel, which has a round window and two bolts.
pub fn owners_panel(settings: Settings) -> Drawing {
  scene = Scene
    .of(500, 300, (column, _) => 20 + 47 * column / 100)
    .within((column, row) => (column - 380).pow(2) + (row - 150).pow(2) >= 45 * 45)
  settled(scene.picture(), settings, [pin(25, 25), pin(475, 25)])
}
