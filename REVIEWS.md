# Reviews

## 2027-01-09, at 09b3519

One bug, which loses work but is hard to hit. All of this was seen in the built site, in Chromium.

### Bug: Build can replace a draft that was never played, without asking

- **Input.** With nothing saved, open kitchen 1, choose Build, name it "Mine" and send the scouts.
  Choose Play, and go Back while the page still says "The scouts are looking for a way through this
  home-made kitchen…". Close the builder, and choose Build.
- **Right answer.** Build asks "Replace your draft?", or else Mine is listed under Home-made. README.md
  says that Build asks before replacing a draft that differs from the kitchen that was copied, or from
  what it was when it was last played. This one was never shown or played.
- **What it did.** It asked nothing, and a copy of The First Crumb replaced the draft. Mine wasn't under
  Home-made, Undo was disabled, and no step of Back had it. That happened 3 times out of 3.
- **How likely.** That message lasted 0.06 seconds for this kitchen, and 0.4 for one with 20 things
  and eight ants. With the larger one, closing the tab 0.3 seconds after Play lost the draft in the
  same way, at the next Build. A slower device would leave longer.

### For the owner to decide

README.md admits each of these gaps, but they could hurt a player.

1. **The scouts give up on a straight run through a narrow gap,** so that kitchen can't be played or
   sent. In a copy of kitchen 1, remove everything, put the cracker at (140, 300) and the nest at
   (460, 300), and change S to O. Add two sponges, both from 260 to 340 across, one from 14 to 262 down
   and one from 338 to 586. The gap is 76 pixels and the cracker 68, and eight tugs of O lead straight
   home. The scouts give up, as they do at 70, 72 and 74. Move the cracker, the nest and the gap 4
   pixels down, and they get home in 4 words even at 70. SPEC.md is about just such gaps.
2. **One lost character can cost all 64 kitchens' stars, with no warning.** Win kitchen 1, play "nouns"
   in kitchen 2, and delete the quote after `nouns` in the saved `progress`. Kitchen 1 then opens with
   no words, and the page says nothing of it. It takes damage from outside the page.
3. **Tabs that open together can lose a kitchen from the list.** Six home-made links were opened at
   once, as "Open all" on a folder of bookmarks does. In 3 runs out of 4, Home-made listed only five.
4. **The list lacks everyday words,** some of them from the kitchen: cutlery, saucepan, microwave,
   dishwasher, spoonful, stomach, bleeding and seesaw are all refused.

Smaller things: on a phone 320 pixels wide, Remove's question cuts off a long name that has no spaces.
In the builder, Ctrl+Z does nothing after a click on the page's background, and a refused number is
still in its field, with its reason, after Back and Forward.

### What else was tried, with nothing found

- The proved rules, against separate geometry: in about 4,400 painted frames of the scouts' ways home
  in kitchens 6, 15, 43, 45 and 64, the cracker touched no wall. Each replay had 20 frames for each
  letter that an ant wears.
- About 3,200 random steps in two tabs, of playing, building, renaming, removing, Back, Forward and
  reloading. Nothing panicked, and the words shown were always the words saved.
- Back during Start over's question, returning to a tab after another had played, blocked storage, no
  worker, two records for one kitchen, and links that were cut short, padded or out of range.
- Accents, emoji and odd spaces in the word's field, odd numbers in the builder, 150 steps of Undo, a
  game of 1,000 words, and a hint after two stray words in each of the 64.
- Nests in corners, crews of rare letters, and kitchens of 20 things. The scouts never took a second.
