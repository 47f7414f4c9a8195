// Turns one font into the bytes of its file, or into the message that says why it can't be done.
import ./font { Font }
import ./order
import ./report
import ./search { Solution }
import ./shape { Shape }
import ./unrepaired
import ./write

pub data Packed { shape: Shape, solution: Solution, bytes: List<u8> }

// The message names the links that overflow.
pub data NoPacking { message: Text }

pub fn pack(source: Font) -> Packed {
  shape = Shape.of(source)
  spec first = order.by_distance(shape)
  proof unrepaired.nothing_is_promoted(source, shape, first, search.first_layout(shape))
  proof if unrepaired.fits(source, first) {
    unrepaired.layout_is_plain(source, shape, first, search.first_layout(shape))
  }

  solution = search.find_layout(shape) catch e {
    fail NoPacking { message: report.giving_up(source, shape, e.overflows) }
  }

  bytes = write.packed_bytes(source, shape, solution.layout)
  Packed { shape, solution, bytes }
}
