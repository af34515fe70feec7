// Every text of up to five of these characters.
fn short_texts() -> List<Text> {
  var texts: List<Text> = [""]
  for _ in 0..5 {
    texts = [Text("")] + texts.flat_map(text => "019,.eE+-".chars.map(next => "{text}{next}"))
  }

  texts
}

test "a whole figure is read just when it's spelled with digits, or with its thousands parted" {
  set_time_limit(120s)
  var spellings = Map<Text, Int>()
  for number in 0..100_000 {
    spellings[number.with_commas()] = number
    for width in 1..=5 { spellings[number.zero_pad(width)] = number }
  }

  for text in short_texts() {
    expect (text, read_whole(text)) == (text, spellings.get(text))
  }
}

test "the shelf takes no text that has a letter in it" {
  set_time_limit(120s)
  for text in short_texts().filter(text => text.has('e') or text.has('E')) {
    expect (text, read_stock(text)) == (text, none)
  }
}

test "every figure in range is read back as it's shown" {
  for number in 1..=10_000 { expect read_whole(number.with_commas()) == number }
  for tenths in 0..10_000 {
    for mark in [".", ","] {
      expect read_stock("{tenths / 10}{mark}{tenths % 10}")?.units == tenths
    }
  }
}
