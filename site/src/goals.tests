// On Home Paddock the stars are at 48 and 62, and the old shepherd has 68.
test remark_on {
  :home_paddock, 47, none => "Find 1 more for the next star."
  :home_paddock, 48, none => "Find 14 more for the next star."
  :home_paddock, 48, 47   => "A new best! Find 14 more for the next star."
  :home_paddock, 48, 48   => "Find 14 more for the next star."
  :home_paddock, 48, 49   => "Your best here is 49."
  :home_paddock, 62, 61   => "A new best! The old shepherd found 68."
  :home_paddock, 67, none => "The old shepherd found 68."
  :home_paddock, 68, none => "That’s as wide as the old shepherd’s own fold!"
  :home_paddock, 69, 68   => "You’ve beaten the old shepherd’s 68!"
}
