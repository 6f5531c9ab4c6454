// The keys that move the slide and the cursor.
import ../desk { Desk }
import ../rule { Rule }

fn setting_after(keys: Str) -> Rule {
  var desk = Desk()
  desk.press(keys)
  desk.app.round.setting
}

test "single keys move the slide in three sizes of step" {
  expect setting_after("Fffddd") == Rule { slide: 123 }
  expect setting_after("Aaasss") == Rule { slide: -123 }
}

test "single keys and the arrows move the cursor in three sizes of step" {
  expect setting_after("Lllkkk") == Rule { cursor: 123 }
  expect setting_after("LLHhhjjj") == Rule { cursor: 77 }
  expect setting_after("\x1b[1;2C\x1b[1;2C\x1b[C\x1b[C\x1b[1;2D\x1b[D") == Rule { cursor: 11 }
}

test "the keys are listed as they work" {
  var desk = Desk()
  expect desk.screen().contains("slide   s d fine  a f coarse  A F leap")
  expect desk.screen().contains("cursor  j k fine  h l coarse  H L leap")
}

test "the rule can still be moved after grading" {
  expect setting_after("1\rFLk") == Rule { slide: 100, cursor: 101 }
}
