# Reviews

## 2027-01-09, at 167f6cd

One small bug was found. No move lost data, and nothing panicked.

### Bug: a tie can spare a word that isn't the clue's

- **Input.** Open puzzle 8, whose clue is for MOLE, MILE, MINE, PILE, PINE and PANE. Strike MINE, PINE
  and PONE. Type MPIAONLE, which spells MINE, MANE, MALE, PANE, PALE and POLE.
- **Right answer.** It's solved. Every answer now needs a struck word, and one is enough, whether
  that's MINE or PONE. README.md says "A tie goes to the clue's words", and MINE is one of them.
- **What it did.** It spared PONE. The first route is dull, with "MINE isn't in the word list."
  MPIAOLNE wins with PONE, and hints lead there, so the owl rings out the oddity that was struck.
- **Also on puzzle 7.** Strike DING, RIDE and SONG. RSOIDNEG needs only the clue's RIDE, and is
  refused, while DSOINRGE wins with DING.

### For the owner to decide

README.md names each of these gaps. They're listed because they could hurt a player.

1. **A struck word often still rings,** though the ticket says that it's as if it weren't listed.
   Strike FOG and type FLOG on puzzle 1: it's solved, and FOG gets its caption. That's so for 36 of the
   trail's 60 clue words, and was for 14 of the 30 wildwood words that were tried. In a friend's puzzle
   of FATE and FATSO, with FATSO struck, the owl spells FATSO and "Every route rings!"
2. **The list still has words that are used as slurs.** KRAUT, CHINK and PONCY each count as a word
   in the workshop. By 1, striking one won't silence it in a friend's puzzle that needs it.
3. **A strike can leave a clue misleading, with no warning.** Strike DUSK on puzzle 9. The clue is
   still "The light is going, and something has teeth", and hints give BAKE, BIDE, BIDS, RIDE, RIDS
   and RUTS. Strike MOTH on puzzle 10, and hints lead to the rare MOTS.
4. **A save that can't be read is dropped with no message.** One bad entry in the struck words brings
   them all back, so a parent wouldn't know. One in the numbered puzzles' save starts them all over,
   and a cut save of made puzzles empties that list. It took editing the storage by hand to see these.
5. **The worst waits are longer than README.md suggests.** A search for slow drafts found two where
   Fill took 11 and 13 s to find no way, against 5 s here for the tests' slowest. On a loose 12-tile
   puzzle, each Hint froze the page for 1.5 to 1.9 s, and with a clue's word struck a reload took 1.9 s.
   A phone would be slower. As saved drafts, these are:

   | Slow at | Tracks | Letters |
   |-|-|-|
   | Fill | 10110100111110111010001110 | `....a.......` |
   | Fill | 10110110111011110001010111 | `............` |
   | Hint | 10110010111010100100011011 | `tsropiealnmd` |

### What was tried

All play was on the built page in headless Chromium. Nobody listened, and no real phone was used.

- 1,560 random steps in two tabs on six trail puzzles, by mouse, touch and keys: moves, hints, Undo,
  Clear, reloads, strikes and bringing back. Routes and solved marks matched a separate model at
  every step. That model broke ties as the program does.
- Every answer to the twelve trail puzzles, with every set of up to four of their words struck. This
  was done in a model, and the ties above were then played on the page.
- Wildwood puzzles 13 to 260. Hints alone solved each with familiar words, within one for each bar.
- In Struck words: keys with the focus on each control, a double click or a held Enter on Bring back,
  and twelve words on a phone's screen.
- Storage that's full, blocked or damaged, an old save, and going Back to a tab after another had played.
- Links that are cut, or have a stray character or a query. Names with markup, a right-to-left mark,
  half an emoji or an input method's text. The longest name and clue on a phone's screen.
- Back and Forward around Play it, and removing a made puzzle while another tab was rolling it.

## 2027-01-09, at a2775c4

No new bug was found. No move lost data, and nothing panicked. The code hasn't changed since the review
above, so its bug and its questions still stand. This one looked mostly at the workshop and made puzzles.

### For the owner to decide

1. **A puzzle that's only copied as a link isn't kept.** In the workshop, press Fill, Copy link and Clear,
   and reload. Only the copied link still has the puzzle. The map is empty, under "Puzzles that you make,
   or open from a link, are kept here." README.md says that it lists those that have been opened, but a
   maker isn't told to press Play it first.
2. **In the workshop, a tap on the very end of a bar can flip the track beside it.** Take the draft with
   tracks 10110101111110101101010111 and letters `cpoulradtyes`, and tap 4 pixels inside the left end of A's
   bar. The track from U to T goes off, and the advice still says to share it. Undo brings it back. Knobs
   take up to a sixth of a bar's width, which may be a fair price for knobs that are easy to hit.
3. **Ctrl+Z does nothing with a Russian keyboard layout,** where that key gives я. The Undo button works.

### What was tried

All play was on the built page in headless Chromium. Nobody listened, and no real phone was used.

- 2,712 random steps in the workshop in two tabs, by mouse, touch and keys: tracks, letters, Rub out, Fill,
  Clear, Undo and reloads. Both tabs' routes, links and Undo matched a separate model at every step.
- Fill on 514 random drafts, against a separate search. It gave up only on the 125 that had no way, and
  kept to familiar words whenever that could be done. Twenty presses of Stop left no search running.
- 284 random made puzzles, with some of their words struck. Words were spared only where no answer was
  left, and hints solved each within one for each bar. The 138 with nothing spared were rolled, and every
  bar sent the speaker the ring, thud or tick that the model gave.
- A save of 300 made puzzles, where the map opened in half a second. Five wildwood puzzles from 261 to
  the last, 1,000,000.
- Every control of puzzle 12, a made puzzle of 13 routes, the workshop and the map could be reached, in
  25 windows from 320 by 256 to 2560 by 1300, and with larger text. A puzzle in forced colours.
- Going Back, following a link or getting a hint with a tile in the air, and dragging with two fingers.
  Double clicks on buttons that change the screen, and keys after the focused button is disabled.
- Drafts with no bar or one, Fill with its worker's file blocked, entering the workshop during a roll, and
  leaving by Back or a link while Remove was asking. `stet release --no-tests` on a clean clone.
