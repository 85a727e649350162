import test_tabs { wait }
import ../player { get_home, open_kitchen, play }

type QuietSpeaker {}

QuietSpeaker is Speaker {
  fn sound(self, _frequency: F64, _delay: F64) {}
}

with test_tabs, Speaker = QuietSpeaker {}

fn pitches_heard() -> List<F64> { Speaker.sound.calls.map(it => it.args.frequency) }

test "the tugs, the cheering and the replay are heard only with Sound on" {
  set_time_limit(120s)
  is_on = each(false, true)
  tab = open_kitchen()
  if not is_on { tab.click("Sound") }
  get_home(tab)
  wait(8s)
  expect tab.value("Replay position") == "340"

  // There are 17 tugs, a fanfare of 8 notes, and the 17 tugs again.
  expect pitches_heard().size == if is_on { 17 + 8 + 17 } else { 0 }
}

test "an ant's tugs all have one pitch, which is its own" {
  tab = open_kitchen()
  play(tab, ["toss"])
  wait(1s)
  expect pitches_heard() is [first, second] and first == second
  play(tab, ["it"])
  wait(1s)
  expect pitches_heard() is [_, by_s, by_i] and by_i != by_s
}

test "turning Sound off silences the rest of a word" {
  tab = open_kitchen()
  play(tab, ["possess"])
  wait(0.5s)
  tab.click("Sound")
  wait(2s)
  expect pitches_heard().size == 2
}

test "the sound can be turned off, and stays off" {
  tab = open_kitchen()
  expect tab.attribute("Sound", "aria-pressed") == "true"
  tab.click("Sound")
  tab.reload()
  expect tab.attribute("Sound", "aria-pressed") == "false"
}
