import random
import ./maker

test "each riddle takes a third of a page, and each block of its key fits on one" (
  seed: u64,
  level: maker.Level,
  method: Method,
) {
  var rng = random.new(seed)
  riddle = maker.make(edit rng, level)
  expect riddle_block(1, riddle).height == 320.0
  expect key_blocks(1, riddle, method).all(block => block.height <= pages.body_height)
}

test "the riddles' pages give nothing away" {
  sheet = worksheets.make(worksheets.Recipe { seed: 5, count: 4, level: none })
  riddles = render(sheet, :riddles)
  key = render(sheet, :key)
  expect riddles.contains("Page 2 of 2") and not riddles.contains("Solution")
  for riddle in sheet.riddles {
    answer = english.answer(riddle.family)
    expect key.contains(answer) and not riddles.contains(answer)
  }
}
