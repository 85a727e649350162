test "the list has everyday words, in their usual forms" {
  for word in ["ad", "ant", "ants", "tugged", "tugging", "hauls", "heaviest", "went", "zoos"] {
    expect is_listed(word)
  }
}

test "it doesn't have wrong forms, parts of words or nonsense" {
  for word in ["", "e", "eee", "tuged", "goed", "crac", "Ant", "ant ", "zzzz"] {
    expect not is_listed(word)
  }
}

test "every word can be typed and is found" {
  for word in all {
    expect 2 <= word.size <= longest and word.bytes.all(letter => letter is 'a'..='z')
    expect is_listed(word)
  }
}

test "the beginning of a word is told from a dead end" {
  expect can_begin("crac") and can_begin("cracker") and can_begin("z")
  expect not can_begin("crackerx") and not can_begin("zz")
}

test "it has these words from the kitchen, and these forms of irregular verbs" {
  things = """
    saucepan microwave dishwasher spoonful tablespoon colander grater anthill ceiling stomach seesaw
    """

  for word in things.words() { expect is_listed(word) and is_listed("{word}s") }
  for word in "cutlery bringing becoming beating bending bleeding forgets freezes".words() {
    expect is_listed(word)
  }

  for word in ["cutleries", "stomaches", "bringed", "forgetted"] { expect not is_listed(word) }
}

// These are from English, and not from the list, so a few of them aren't on it.
const irregular_verbs = """
  abide alight arise awake bear beat become befall behold bend beseech bind bite bleed blend bless
  blow break breed bring broadcast build burn burst bust buy cast catch chide choose cleave cling
  clothe come cost creep crow deal dive draw dream drink drive dwell eat fall feed feel fight find
  flee fling fly forecast foresee forgive forsake freeze gild gird give grind grow hang hear heave
  hew hide hold hurt keep kneel know lay lead lean leap learn leave lend lie light lose make mean
  meet melt mislay mislead mistake mow outgrow overcome overeat overhear oversee overtake partake
  pay plead prove read rebuild relearn remake rend repay reread resell retake retell rewind rewrite
  ride ring rise saw say see seek sell send sew shake shave shear shine shoot show shrink sing sink
  slay sleep slide sling slink smell smite sneak sow speak speed spell spend spill spoil spread
  spring stand stave steal stick sting stink strew stride strike string strive swear sweat sweep
  swell swing take teach tear tell think thrive throw thrust tread understand undertake unwind
  uphold wake wear weave weep wend wind withdraw withhold withstand work wring write
  """

const doubling_irregular_verbs = """
  beget begin beset bet bid cut dig fit forbid forget get hit input inset knit let offset output
  outrun overrun pen put quit rerun reset resit rid run set shed shred shut sit slit spin spit split
  swim unset upset wed wet win
  """

// Each is followed by its own two forms, which no rule gives.
const odd_verbs = """
  be is being do does doing go goes going have has having outdo outdoes outdoing overdo overdoes
  overdoing redo redoes redoing shoe shoes shoeing undergo undergoes undergoing undo undoes undoing
  """

test "every irregular verb on the list has its -s and -ing forms" {
  var rows = List<Text>()
  for verb in irregular_verbs.words() { rows.append([verb, with_s(verb), with_ing(verb)]) }
  for verb in doubling_irregular_verbs.words() {
    rows.append([verb, with_s(verb), with_ing(doubled(verb))])
  }

  for form in odd_verbs.words() { rows.push(form) }

  var missing = List<Text>()
  for row in rows.chunks(3) {
    if is_listed(row[0]) {
      missing.append(row.filter(it => it.size <= 12 and not is_listed(it)))
    }
  }

  expect missing == []
}
