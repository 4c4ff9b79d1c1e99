import test_tabs { css, open_tab }
import ./playing { address_of, nook_link, notices, open_on, score_seven, targets }
import ./rules/helpers { small_fold, wide_fold }

with test_tabs

const all_four: List<Text> = [
  "Some saved work couldn’t be read, and has been left out.",
  "Your changes couldn't be saved on this device.",
  "That link can’t be read. Part of it may be missing, so ask for it again.",
  "The maker’s fold on Little Nook is now 14, up from 7.",
]

test "four notices show at once, and a link that's saved takes away two of them" {
  set_time_limit(120s)
  tab = open_on("oops")
  tab.visit(nook_link(small_fold))
  tab.set_storage_full(true)
  tab.visit(nook_link(wide_fold))
  tab.visit(address_of("x"))
  expect notices(tab) == all_four
  tab.set_storage_full(false)
  tab.visit(nook_link(wide_fold))
  expect notices(tab) == [all_four[0], all_four[3]]
  tab.reload()
  expect notices(tab).is_empty() and targets(tab) == "Any fold, 10, 13"
}

test "the notices keep their order however they came, and each is dismissed alone" {
  set_time_limit(120s)
  tab = open_on("oops")
  for link in [nook_link(small_fold), nook_link(wide_fold), address_of("x"), address_of("y")] {
    tab.visit(link)
  }

  tab.set_storage_full(true)
  score_seven(tab)
  expect notices(tab) == all_four
  index = each(0..4)
  tab.click(css(".notice:nth-of-type({index + 1}) button"))
  expect notices(tab) == all_four.filter(sentence => sentence != all_four[index])
}
