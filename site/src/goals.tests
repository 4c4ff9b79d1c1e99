import ./hills/diary { Diary }

// On Home Paddock the stars are at 48 and 62, and the old shepherd has 68.
fn remark_at_home(score: Int, best_before: Int?) -> Text {
  remark_on(:home_paddock, Diary().yardstick(:home_paddock), score, best_before)
}

test remark_at_home {
  47, none => "Find 1 more for the next star."
  48, none => "Find 14 more for the next star."
  48, 47   => "A new best! Find 14 more for the next star."
  48, 48   => "Find 14 more for the next star."
  48, 49   => "Your best here is 49."
  62, 61   => "A new best! The old shepherd found 68."
  67, none => "The old shepherd found 68."
  68, none => "That’s as wide as the old shepherd’s own fold!"
  69, 68   => "You’ve beaten the old shepherd’s 68!"
}
