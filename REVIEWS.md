# Reviews

## 2027-01-09, at 09b3519

One bug, which loses work but is hard to hit. All of this was seen in the built site, in Chromium.

### Bug: Build can replace a draft that was never played, without asking

- **Input.** With nothing saved, open kitchen 1, choose Build, name it "Mine" and send the scouts.
  Choose Play, and go Back while the page still says "The scouts are looking for a way through this
  home-made kitchen…". Close the builder, and choose Build.
- **Right answer.** Build asks "Replace your draft?", or else Mine is listed under Home-made. README.md
  says that Build asks before replacing a draft that differs from the kitchen that was copied, or from
  what it was when it was last played. This one was never shown or played.
- **What it did.** It asked nothing, and a copy of The First Crumb replaced the draft. Mine wasn't under
  Home-made, Undo was disabled, and no step of Back had it. That happened 3 times out of 3.
- **How likely.** That message lasted 0.06 seconds for this kitchen, and 0.4 for one with 20 things
  and eight ants. With the larger one, closing the tab 0.3 seconds after Play lost the draft in the
  same way, at the next Build. A slower device would leave longer.

### For the owner to decide

README.md admits each of these gaps, but they could hurt a player.

1. **The scouts give up on a straight run through a narrow gap,** so that kitchen can't be played or
   sent. In a copy of kitchen 1, remove everything, put the cracker at (140, 300) and the nest at
   (460, 300), and change S to O. Add two sponges, both from 260 to 340 across, one from 14 to 262 down
   and one from 338 to 586. The gap is 76 pixels and the cracker 68, and eight tugs of O lead straight
   home. The scouts give up, as they do at 70, 72 and 74. Move the cracker, the nest and the gap 4
   pixels down, and they get home in 4 words even at 70. SPEC.md is about just such gaps.
2. **One lost character can cost all 64 kitchens' stars, with no warning.** Win kitchen 1, play "nouns"
   in kitchen 2, and delete the quote after `nouns` in the saved `progress`. Kitchen 1 then opens with
   no words, and the page says nothing of it. It takes damage from outside the page.
3. **Tabs that open together can lose a kitchen from the list.** Six home-made links were opened at
   once, as "Open all" on a folder of bookmarks does. In 3 runs out of 4, Home-made listed only five.
4. **The list lacks everyday words,** some of them from the kitchen: cutlery, saucepan, microwave,
   dishwasher, spoonful, stomach, bleeding and seesaw are all refused.

Smaller things: on a phone 320 pixels wide, Remove's question cuts off a long name that has no spaces.
In the builder, Ctrl+Z does nothing after a click on the page's background, and a refused number is
still in its field, with its reason, after Back and Forward.

### What else was tried, with nothing found

- The proved rules, against separate geometry: in about 4,400 painted frames of the scouts' ways home
  in kitchens 6, 15, 43, 45 and 64, the cracker touched no wall. Each replay had 20 frames for each
  letter that an ant wears.
- About 3,200 random steps in two tabs, of playing, building, renaming, removing, Back, Forward and
  reloading. Nothing panicked, and the words shown were always the words saved.
- Back during Start over's question, returning to a tab after another had played, blocked storage, no
  worker, two records for one kitchen, and links that were cut short, padded or out of range.
- Accents, emoji and odd spaces in the word's field, odd numbers in the builder, 150 steps of Undo, a
  game of 1,000 words, and a hint after two stray words in each of the 64.
- Nests in corners, crews of rare letters, and kitchens of 20 things. The scouts never took a second.

## 2027-01-09, a second review, at cf8b1fa

Two small bugs, both in which kitchen counts as last played. Neither loses words or stars. All of this
was seen in the built site, in Chromium, where phones and touch were emulated. The code hasn't changed
since the review above, so its findings stand.

### Bug: playing words in a kitchen doesn't make it the one last played

- **Input.** With nothing saved, open kitchen 5. Open kitchen 2 in a second tab, and close that tab
  without playing. In the first, play soots, noons, boons. Then either close it and open the plain
  address, or choose Build and then Close the builder.
- **Right answer.** Kitchen 5, with its three words. README.md says that an address that names no
  kitchen "opens the one last played", and every word was played in 5, after 2 had been closed. Closing
  the builder should likewise lead back to 5.
- **What it did.** Both ways it showed kitchen 2, with no words, 3 times out of 3. The same happened
  when the second tab had a friend's link. Kitchen 5 still had its words when it was chosen again.

### Bug: Remove passes over the home-made kitchen that was played before

- **Input.** With nothing saved, open kitchen 1 and play nothing. Open the link of TICKET.md's Bare
  Floor, and play "book". Choose Build, name it "Second", send the scouts and choose Play. In Kitchens,
  remove Second.
- **Right answer.** Bare Floor, with "book". README.md says that when the kitchen that's shown is
  removed, "the kitchen last played takes its place". Of those that are left, Bare Floor was both
  opened last and played last.
- **What it did.** It showed kitchen 1, and so did the plain address afterward, 3 times out of 3.

### For the owner to decide

README.md allows each of these, but they could hurt a player.

1. **Back brings a renamed kitchen's old name back, empty, and the rename then can't be reversed.** In
   Bare Floor play "book", choose Build, close the builder, rename the kitchen "Runway" and go Back
   twice. It shows Bare Floor with no words, which looks like a lost game. That's now listed above
   Runway, and is what the plain address opens. Renaming Runway to "Bare Floor" is refused until the
   empty one is removed, which is README.md's open question.
2. **One damaged digit gives a kitchen's stars to another, and costs that one its words.** Play "nouns"
   in kitchen 2, win kitchen 1, and change `[1,` to `[2,` in the saved `progress`. Kitchen 2 then has
   kitchen 1's five words and three stars, and "nouns" is gone, with no warning. It takes damage from
   outside the page.

Smaller things:

- Start over's question doesn't follow another tab. It still said "Take back all 4 words?" after that
  tab had made them seven, and then took back all seven.
- Type "ches" and a space, as a phone's keyboard may leave it, and click the S key. The tiles spell
  CHESS, but the page says "No word on the list starts like that."
- In the builder, in a window of 1280 by 560 with Play showing, Tab goes through all eight ants'
  letters while they're hidden behind the footer. At 1366 by 650 they're in view.
- In the builder, a pinch goes on dragging the thing under its first finger, if that finger had moved
  18 pixels before the second landed. At 14 it doesn't. Try this on a real phone before mending it.
- A name that's only a zero-width space (U+200B) is accepted, though it can't be seen.

### What else was tried, with nothing found

- All 64 kitchens in the browser: the crew, the scouts' count and the way home are as published.txt
  has them. Each was then built, scouted and opened by its link with nothing saved, and the same words
  got home there too.
- Names with a byte-order mark, a NUL, a tab, a line separator, a right-to-left override, joined emoji
  and half an emoji. Each kept its game through a reload.
- A tab that was frozen during another's rename, the back-forward cache in the game and the builder,
  closing a tab straight after a word, going offline, and storage that was really full, which warns.
- Double clicks and taps on Remove, Save and Cancel, Enter held down over a question, letters typed in
  a dialog, and a drag let go outside the picture.
- Hints with a reload between every two, which led home in all eight kitchens tried.
- A Home-made list of 1,000 kitchens, of 20 things each. It loaded in half a second, and a move or a
  rename took 0.06 seconds.
- Notes reaching the browser's real audio, pinching and the wheel in the game, forced colors, and six
  sizes of window from 320 by 200 up, none of which scrolled sideways.
