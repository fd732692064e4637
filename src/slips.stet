// Small placement errors.
import ./picture { Sheet, Side }

// How far a stencil has moved, in pixels.
pub data Slip { right: Int, down: Int }

pub Slip is Shown {
  fn text(self) -> Text {
    var parts = List<Text>()
    if @right != 0 {
      parts.push("{@right.abs()} {if @right > 0 { "right" } else { "left" }}")
    }

    if @down != 0 {
      parts.push("{@down.abs()} {if @down > 0 { "down" } else { "up" }}")
    }

    parts.join(", ")
  }
}

pub fn Slip.steps(self) -> Int { max(@right.abs(), @down.abs()) }

// A slip is reached a pixel at a time, first diagonally and then straight on.
fn Slip.step_back(self) -> Slip {
  Slip {
    right: if @right.abs() == @steps() { @right - @right.sign() } else { @right },
    down: if @down.abs() == @steps() { @down - @down.sign() } else { @down },
  }
}

fn add_onward(edit slips: List<Slip>, from: Slip, distance: Side, sheet: Sheet) {
  for down in from.down - 1..=from.down + 1 {
    for right in from.right - 1..=from.right + 1 {
      slip = Slip { right, down }
      is_near = right * right + down * down <= distance * distance
      is_on_sheet = right.abs() < sheet.width and down.abs() < sheet.height
      if slip != from and slip.step_back() == from and is_near and is_on_sheet {
        slips.push(slip)
        add_onward(edit slips, slip, distance, sheet)
      }
    }
  }
}

// Lists every slip of up to `distance` that leaves some of a stencil on the sheet. They come depth
// first, so each is reached by way of the latest one that has a step fewer.
pub fn up_to(distance: Side, sheet: Sheet) -> List<Slip> {
  var slips = List<Slip>()
  add_onward(edit slips, Slip { right: 0, down: 0 }, distance, sheet)
  slips
}

// Returns a stencil's coverage after the slip.
pub fn Slip.move(self, sheet: Sheet, coverage: [u8]) -> List<u8> {
  require coverage.size == sheet.area()

  window = picture.Window {
    sheet,
    left: -@right,
    top: -@down,
    width: sheet.width,
    height: sheet.height,
  }

  window.cut(coverage)
}
