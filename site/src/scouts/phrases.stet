// The words that the scouts choose from.
//
// These must never change, and nor must their order. Both searches take the first of equally good
// phrases, so the 64's crews and every number of words to beat depend on them.
import ../rules/ant { Ant }
import ../rules/kitchen { Kitchen }
import ../words/words

// The scouts know only short words, so a good player can beat them.
pub const longest_word = 5

// A word, and the ants that it calls on. The first `shared` of those are the same as for the phrase
// before it, so their tugs needn't be worked out again.
pub data Phrase { word: Text, ants: List<Ant>, shared: Size }

// Many words make the same tugs, so this keeps one word for each different row of them.
pub fn phrases_for(kitchen: Kitchen) -> List<Phrase> {
  var word_for = Map<List<u8>, Text>()

  // Words that were added after the 64 were published could lead the scouts another way.
  known = words.all.filter(it => it.size <= longest_word and not words.added.has(it))

  // Of the words that make the same tugs, the one nearest to four letters is kept. That's the one
  // that players know from hints and from the scouts' replay.
  for word in known.sorted_by(it => (it.size - 4).abs()) {
    worn = word.bytes.filter(letter => kitchen.wearer(letter) is not none)
    if not worn.is_empty() and not word_for.has(worn) { word_for[worn] = word }
  }

  rows = word_for.keys().sorted()
  List.filled_by(rows.size, i => Phrase {
    word: word_for[rows[i]],
    ants: rows[i].filter_map(letter => kitchen.wearer(letter)),
    shared: if i == 0 { 0 } else { common_start(rows[i - 1], rows[i]) },
  })
}

fn common_start(a: [u8], b: [u8]) -> Size {
  var count: Size = 0
  while count < min(a.size, b.size) and a[count] == b[count] { count += 1 }
  count
}
