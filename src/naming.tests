fn split_names(list: Str) -> List<Text> { list.split('|').map(name => "{name}") }

test "what's likely to be on a table can be a name, even if it shares a word" {
  names = "candlestick|wine glass|glass|egg cup|butter knife|soup spoon|salad bowl|coffee pot"
    + "|pepper mill|olive oil|pot plant|fruit basket|red wine|big bowl|cake stand|jelly|paper doily"
    + "|table mat|map"
  expect can_be_name(words_of(each(split_names(names))))
}

test "a name can't mean something already, or take a word that's needed" {
  names = "salt|pepper pot|salt cellar|salt shaker|spoon|sugar bowl|green olive|old salt|bowl|pot"
    + "|colonel|miss vane|hall|car key|ruby port|cabinet|he|it|lemon drop|pocket|is|to|and|the"
    + "|flash|tea lights|spell|third|no|tin can|quietly|red|little old|inkwell|flour bin|stand"
    + "|umbrella stand|floor|clue|lie|retell|undo|strike|fetch|cup of tea|big egg cup|"
  expect not can_be_name(words_of(each(split_names(names))))
}

// A rule can't see how a Word is spelled, so any word that it learns has to be in a list.
test "no word in any list can be a name" {
  for word in words_of(each(WordList.all).words) {
    expect (word, can_be_name([word])) == (word, false)
  }
}

// The test's own copy, which notices if a word drops out of the game. A new word needn't go in it.
const words_that_are_read = """
  a about above across acts after again against ahead all almost alone along also among amongst an
  and another any are arent around as at away back barely basket be before begin behind below bend
  bends beneath bent beside besides between beyond big blaze blazed blinding blunder blundered
  blunders blunt board boat both bowl brass brief bright brilliant but by cabinet came can cannot
  cant cast ceased ceases cellar cheeseboard close clue colonel come comes could couldnt couple
  creep creeps crept cross crossed crosses dark darkness dart darted darts dash dashed dashes
  dazzling dear deep did didnt dish do does doesnt dont door doors doorway double doubt down dozen
  drop dropped drops during each eight eighth electric enter entered enters entrance every except
  faded fades fail failed fast few fifth final first five flash flashed flashes flicker flickered
  floor following for four fourth from get gets glance glide glided glides go goes got grab grabbed
  grabs great grope groped gropes had hadnt halfway harbottle hardly has hasnt have havent he head
  headed heads heavy her herself hid hide hides him himself his hold house hurried hurries hurry if
  in inside into iron is isnt it its jewel just key keyhole kneel kneels knelt last later leave
  leaves left lie lightning lights like little look lump manage managed manages many may meanwhile
  might miss more move moved moves must mustnt my near nearly neither never next nine ninth no
  nobody none nor not now nowhere number of off old on once one open opened opens opposite our out
  outside over pair part past pause paused pauses pepperpot pick picked picks played playing plays
  please pocket pocketed pockets poor possession pot precious pretended pretends previous prior put
  puts quick ran reach reached reaches red refused refuses remain remained remains represented
  representing represents restored return returned returns ring role ruby run runs rush rushed
  rushes s salt same scarcely second serves seven seventh several shaker she should shouldnt since
  six sixth slid slide slides slink slinked slinks slip slipped slips slunk small snatch snatched
  snatches sneak sneaked sneaks so soon soup spell spells spoon stands start stash stashed stashes
  stay stayed stays steal steals step stepped steps still stole stolen stoop stooped stoops stop
  stopped stops straight stroll strolled strolls sudden switch switched t take takes ten tenth
  terrible than that the then there third this three threshold thrice through till time times tiptoe
  tiptoed tiptoes to together too took toward towards turn turned twice two under underneath unless
  unlike unlock unlocked unlocks until up upon vane vivid wait waited waits walk walked walks wander
  wandered wanders was wasnt went were werent when whether which while will with without wont would
  wouldnt your
  """

test "no word that the game looks for can be a name" {
  for word in words_of(words_that_are_read) { expect (word, can_be_name([word])) == (word, false) }
}
