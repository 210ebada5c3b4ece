fn split_names(list: Str) -> List<Text> { list.split('|').map(name => "{name}") }

test "what's likely to be on a table can be a name, even if it shares a word" {
  names = "candlestick|wine glass|glass|egg cup|butter knife|soup spoon|salad bowl|coffee pot"
    + "|pepper mill|olive oil|pot plant|fruit basket|red wine|big bowl|cake stand|jelly|paper doily"
    + "|table mat|map"
  expect can_be_name(words_of(each(split_names(names))))
}

test "a name can't mean something already, or take a word that's needed" {
  names = "salt|pepper pot|salt cellar|salt shaker|spoon|sugar bowl|green olive|old salt|bowl|pot"
    + "|colonel|miss vane|hall|car key|ruby port|cabinet|he|it|lemon drop|pocket|is|to|and|the"
    + "|flash|tea lights|spell|third|no|tin can|quietly|red|little old|inkwell|flour bin|stand"
    + "|umbrella stand|floor|clue|lie|retell|undo|strike|fetch|cup of tea|big egg cup|"
  expect not can_be_name(words_of(each(split_names(names))))
}

const crowding_source: [u8] = embed "crowding.stet"
const going_source: [u8] = embed "going.stet"
const hiding_source: [u8] = embed "hiding.stet"
const putting_source: [u8] = embed "putting.stet"
const speech_source: [u8] = embed "speech.stet"
const taking_source: [u8] = embed "taking.stet"
const timing_source: [u8] = embed "timing.stet"
const tokens_source: [u8] = embed "tokens.stet"
const unlocking_source: [u8] = embed "unlocking.stet"
const vocabulary_source: [u8] = embed "vocabulary.stet"
const word_lists_source: [u8] = embed "word_lists.stet"

// If this fails, the game has learned a word that naming.stet has to be told of.
test "no word that the game looks for can be a name" {
  source = each(
    crowding_source, going_source, hiding_source, putting_source, speech_source, taking_source,
    timing_source, tokens_source, unlocking_source, vocabulary_source, word_lists_source,
  )

  for line in source.utf8_lossy().cut_text("\ntest ").0.lines() {
    if line.starts_with("const nouns_in_ly") { continue }  // These are listed so as to be names.

    code = line
      .cut_text("//").0
      .cut_text("panic(").0
      .replace(`ends_with("ly")`, "")
      .replace(`strip_suffix("ing")`, "")
    for at, piece in code.split('"').list() {
      if at % 2 == 0 { continue }

      for word in piece.words().filter(word => word.bytes.all(byte => byte.is_letter())) {
        expect (word, can_be_name([word])) == (word, false)
      }
    }
  }
}

test "no word in any list can be a name" {
  for word in each(WordList.all).words.words() {
    expect (word, can_be_name([word])) == (word, false)
  }
}
