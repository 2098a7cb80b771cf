import ./words { split }

fn amended(text: Str, action: Action, wording: Str) -> Text {
  var result = split(text)
  _ = Change { action, wording: split(wording) }.apply(edit result)
  words.join(result)
}

test "words are inserted, struck and replaced" {
  expect amended("Buy a shed.", :insert_before(split("shed")), "red") == "Buy a red shed."
  expect amended("Buy a shed.", :insert_after(split("a shed")), ", now") == "Buy a shed, now."
  expect amended("Buy a shed.", :insert_at_start, "In May:") == "In May: Buy a shed."
  expect amended("Buy a shed.", :insert_at_end, "Paint it.") == "Buy a shed. Paint it."
  expect amended("Buy a shed (red).", :strike, "(red)") == "Buy a shed."
  expect amended("Spend $500.", :replace(split("$500")), "$750") == "Spend $750."
}

test "only whole words match, in the same case" {
  target = each("cat", "500", "member", "the", "The category of")
  expect amended("The category: $1,500 a non-member", :strike, target) fails :missing(_)
}

test "words that appear twice are ambiguous, even if they overlap" {
  expect amended("the shed, the gate", :strike, "the") fails :ambiguous(_)
  expect amended("a shed, or no shed.", :insert_after(split("shed")), "x") fails :ambiguous(_)
  expect amended("very very very big", :strike, "very very") fails :ambiguous(_)
}

test "a word that touches a dash or a single quote is still a second place" {
  text = each("Paint the shed—not the gate—and lock the shed.", "Paint ‘shed’ on the shed.")
  expect amended(text, :replace(split("shed")), "barn") fails :ambiguous(_)
}

expect amended("Wait ... and see", :strike, "... and see") == "Wait"
expect amended("shed", :strike, "a big shed") fails :missing(_)
expect amended("Buy it.", :strike, "Buy it.") fails :leaves_nothing
