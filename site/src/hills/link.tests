import ./made { finished }
import ./place { Place }
import ./samples { made_nook }
import ../rules/drafting { with_ewe_toggled }
import ../rules/helpers { wide_fold }
import ../rules/verdict { inspect }

test "the largest hill, with the title that takes most room, leaves 500 characters for the address" {
  var fold = Place.raven_scar.original_fold()
  for square in inspect(copy fold).reach.sorted_by(it => (-it.y, -it.x)) {
    if fold.hill.ewes.size < 6 { fold = with_ewe_toggled(fold, square) }
  }

  made = finished("\u{1}".repeat(30), fold) else panic("it's sound")
  expect (fold.hill.ground.size, fold.hill.ewes.size, fold.walls.size) == (18 * 13, 6, 12)
  expect code_for(made).size < 1500 and hill_in(code_for(made)) == made
}

test "a link that's cut short anywhere can't be read" {
  code = code_for(made_nook(wide_fold))
  for size in 0..code.size { expect hill_in(code[..size]) fails :unreadable }
}

test "a link with any one character changed is refused, or gives a hill that can be won" {
  code = code_for(made_nook(wide_fold))
  for at in 0..code.size {
    made = hill_in("{code[..at]}z{code[at + 1..]}") catch _ { continue }
    expect inspect(made.fold()).verdict is :sound(_)
  }
}
