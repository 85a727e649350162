// The built-in list of words. It's put together from the text files here when the page is built.
import ./forms { doubled, with_ending, with_ing, with_s }

const nouns: Str = embed "nouns.txt"
const verbs: Str = embed "verbs.txt"
const doubling_verbs: Str = embed "doubling_verbs.txt"
const adjectives: Str = embed "adjectives.txt"
const others: Str = embed "others.txt"

// New words go here, with each form written out. The scouts don't use them, since one more word
// could change a kitchen's crew, or lose them the way through a link that has been sent.
const additions: Str = embed "added.txt"
pub const added = Set.of(additions.words().list().map(it => Text(it)))

// The build checks the order, which looking a word up relies on.
type Alphabetical = List<Text> where every i in 1..it.size { it[i - 1] < it[i] }

// Every word is in small letters.
pub const all: Alphabetical = every_form()

pub const longest = 12

fn every_form() -> List<Text> {
  var found = List<Text>()
  for word in nouns.words() { found.append([word, with_s(word)]) }
  for word in verbs.words() {
    found.append([word, with_s(word), with_ending(word, "ed"), with_ing(word)])
  }

  for word in doubling_verbs.words() {
    found.append([word, with_s(word), with_ending(doubled(word), "ed"), with_ing(doubled(word))])
  }

  for word in adjectives.words() {
    found.append([word, with_ending(word, "er"), with_ending(word, "est")])
  }

  for word in others.words() { found.push(word) }
  for word in added { found.push(word) }

  found.retain(word => word.size <= longest)
  found.sort()
  found.dedup()
  found
}

pub fn is_listed(word: Str) -> Bool {
  claim result == any listed in all { listed == word }

  first_from(word) is some(found) and found == word
}

// Whether some word on the list begins with these letters.
pub fn can_begin(letters: Str) -> Bool {
  first_from(letters) is some(found) and found.starts_with(letters)
}

fn first_from(letters: Str) -> read Text? { all.get(all.partition_point(word => word < letters)) }
