# The Forest Xylophone

This is a word puzzle that you can hear. Wooden balls roll down a xylophone whose tracks split and
rejoin. You put a letter tile on each bar, so that every route from top to bottom spells a word. A word
rings out as a marimba phrase, and a broken route goes dull at the letter where it fails.

A trail of twelve hand-made puzzles leads to a wildwood of puzzles that are grown from their numbers.
In the workshop you can make your own, and send it as a link. The page needs no server of its own: it
synthesizes its sound, and keeps your progress in the browser.

[Two questions](#to-settle-before-release) have to be settled before it's released.

## Run it, and solve the first puzzle

You need Stet, and Node 22.15 or later. Run this command in the project's folder:

    stet run --watch

Open http://127.0.0.1:8080. The first puzzle, First Light, has four bare bars and the tiles F, G, L
and O. Its clue is "One hangs in the air. The other lies on the ground."

Type `flog`. Each letter goes on the next bare bar, so the staircase ends up like this:

       hopper
        / \
       F   L
        \ /
         O
         |
         G

As the G goes down, two balls set off. The first plays FOG and the second plays LOG, and the page says
"Every route rings!" Press **Walk on** for the next puzzle, or **Trail** for the map, which also leads
to the workshop and to your struck words.

These commands check the page and build it:

    stet prove             # proves the rules that are marked below
    stet test --scripts    # runs the tests, which need Chromium on PATH or at CHROME_PATH
    stet release           # writes the site to site/dist

## What is proved, and what is only tested

Each rule below is given once, and says how sure it is.

- ***Proved*** means that the compiler has shown it for every input. A proof covers the answer that
  the rule's code gives. It doesn't cover how long that takes, or that nothing crashes.
- ***Checked*** means that the page checks it every time, as it runs.
- A mark covers the sentences before it in the same point. Everything else is **only tested**.

The proofs leave two jobs to the tests. One is that the page gives the rules the right tiles and struck
words, and then draws, plays and saves their answers. The other is turning a workshop draft into a
staircase, for Fill or for a link.

### Puzzles and words

- Every puzzle's tiles can complete all its routes together, and no two of them are alike. ***Checked.***
  It's proved that this check is right, and that no puzzle can skip it. That the trail's and the
  wildwood's puzzles pass it is only tested, on every shape.
- A puzzle is solved exactly when every route is a word that counts, whichever words they are. A word
  counts if it's listed, unless you've [struck it out](#struck-words) and it isn't spared. ***Proved.***
- The search behind hints, spared words and the wildwood finds only real answers. It finds one if
  there is one, and misses none when it's asked for them all. ***Proved.***
- The list has 8,327 words of three to five letters. A wildwood puzzle can always be solved from a
  shorter list of familiar words.
- A number always means the same puzzle, since a save has only the number and the letters. So the
  trail, the wildwood's shapes and the familiar words must not change, and no more numbered puzzles
  are planned.

### Moves and hints

- A bar holds one letter, which every route over it reads. Only the puzzle's own tiles go on the bars,
  and none is on two. A tile swaps with the one that it displaces, and nothing else moves. ***Proved.***
- You place a tile by dragging it, by tapping it and a bar, or by typing its letter. You take it back
  by dragging it away, or by tapping its empty slot in the rack.
- The arrow keys move between bars, Enter picks up and puts down, and Ctrl+Z undoes. Backspace rubs
  out a bar, or the bar before if this one is bare, even if typing had skipped over that one.
- Undo only restores tiles, so the owl's marks don't come back after a solved puzzle is cleared.
- The owl has a hint exactly when the puzzle is unsolved. It gives a tile for a bar that doesn't have
  that tile yet, and that fits an answer along with all its other marks. It keeps its earlier marks,
  unless no answer fits them all. ***Proved.*** Hints alone finish a puzzle within one for each bar.
- After its own marks, the owl keeps to the clue's words, unless you're halfway to others. So it may
  move a tile that's right for another answer.
- The rules are only asked about bars and tiles that exist, and hints about their own puzzle.
  ***Checked.***

### Balls and sound

- A round of balls takes every route once, and no other. A ball always goes the way that a switch
  points. A switch counts just the balls that pass it, sends one to a side for each route on that
  side, and then flips. ***Proved.*** If switches flipped at every ball, two in a row would stay in step
  and miss half of their routes.
- A ball plays each bar on its beat, and lands in its own bowl. It never seems to pass through a bar
  that's off its route, so its bowl hangs above any that's straight below. You can choose a route in
  the list to hear it alone.
- A route is dull from the first letter that no word of its length could continue with, and every
  lettered bar before that rings. A bare bar could be any letter, so it only ticks until the route
  goes dull, and the letters after it are still judged. ***Proved.***
- No two routes that spell words play the same tune. ***Proved.*** Each tile has its own note of a
  pentatonic scale. The marimba is in tune and doesn't clip, and a dull bar dies quickly.
- No sound is sent more than 30 ms ahead, so none is left waiting after Stop. ***Checked.***
- Only one function sends notes to the speaker. ***Proved.*** Muting silences the page within a tenth
  of a second, ringing notes and echo included.

### Saves and tabs

- A saved board is restored just as it was. From a damaged one, a tile only comes back on a bar where
  the save has it. ***Proved.***
- Saving a puzzle never takes its solved mark away, and saving or removing one leaves every other in
  the same save as it was. ***Proved.***
- The page reads the saved board or draft before it saves a move. ***Proved,*** for every handler. So two
  tabs share a puzzle's tiles and hints, or the draft, and neither overwrites the other's move. A move
  in one ends the other's Undo.
- A reload opens the puzzle that was last opened or played.
- The numbered puzzles, the made puzzles, the draft and the struck words each have their own save. One
  unreadable entry starts all the numbered puzzles over, though the old text is kept in storage. Among
  the made puzzles it costs no other, but they all go, with no question, if their whole save is
  unreadable. If the struck words can't be read, nothing is struck.

### Struck words

- You can strike out a listed word, typed in either case and with any spaces around it. Anything else,
  or a word that's struck already, is refused and changes nothing. Striking a word or bringing it back
  affects just that word, and they're listed in alphabetical order. ***Proved.*** A refusal gets a sentence.
- Unless it's spared, a struck word is as if it weren't listed. So nobody can win with one if the puzzle
  can be done without any. ***Proved.*** That goes for the routes' marks and sound, the advice and the
  owl, at once and in every tab. The workshop keeps the whole list, and a link says nothing of struck
  words.
- Every puzzle can still be completed. If the struck words leave one no answer, as FOG does the first,
  the fewest that give it an answer are *spared*, and count in that puzzle alone. A tie goes to the set
  with the most of the clue's words, and then to the one that comes first when each is in alphabetical
  order. ***Proved.*** A line under the clue says how many are spared, and doesn't name them.
- A clue is found to be misleading exactly when one of its words doesn't count, and there's then
  another answer. ***Proved.*** A warning under the clue says so, and doesn't name the word. A blank clue
  gets no warning.
- Striking a word or bringing it back moves no tile, takes no solved mark away, and Undo has no part
  in it. Any puzzle whose tiles then solve it gets its mark, open or not. A board from an older page
  that only wins by today's rules waits for its mark until then, or until a winning move.
- The owl's marks stay until its next hint, which drops those that no longer fit.

### The workshop

- There's one draft, which starts as The Crossing's staircase, bare, and survives a reload. Under the
  hopper are rows of 2, 3, 2, 3 and 2 places. A track leads to the nearest place on either side in the
  next row, or straight down two rows. A route ends at a bar that no track leaves.
- A place has a bar exactly when a ball can reach it. A track only leaves the hopper or a bar, at most
  two leave one spot, and one is refused only if it would break that. A bar that goes takes its letter
  and tracks along. ***Proved.***
- A track's knob turns it on and off, by a tap, Enter or Space. A knob reaches a little past its rim,
  but a tap on any part of a bar that can be seen chooses that bar.
- Any letter can go on a bar, and none on two, so one that's in use moves or swaps. ***Proved.*** Letters
  are placed as tiles are, but silently, and the rack's last slot rubs out the chosen bar. A finger
  that slides up or down the picture scrolls the page.
- Undo takes back each change to tracks or letters, and a Fill or a Clear is one change.
- Fill never changes a track, or a letter that's there. Its search letters the bare bars to make every
  route a listed word, and gives up only if there's no way. It adds only familiar words whenever it
  can, even beside a rare word that the maker has finished. ***Proved.*** The draft gets what the search
  found. The page keeps running meanwhile, and shows that it's working. Stop, or any change to the
  tracks or letters, ends the search.
- A draft can be shared once it has two routes or more, and each is a listed word. Its name has up to
  24 characters and its clue up to 80, and longer text isn't cut but can't be shared. A character is a
  Unicode code point, so 🐈 is one and a flag is two. A blank name becomes "A made puzzle", and
  otherwise spaces are kept as typed.

### Links and made puzzles

- A link's code holds the whole puzzle, and opens the very one that was shared, with the maker's
  letters as its tiles. Any puzzle that a link opens has two routes or more. ***Proved.*** The owl treats
  the maker's words as the clue's.
- A link is refused unless sharing its puzzle would give the same code, so no puzzle has two.
  ***Checked.*** Any difference in tracks, lettering, name or clue makes another puzzle.
- A link that's cut short, or holds what the workshop couldn't have shared, gets a sentence and your
  usual puzzle, and nothing from it is kept. A link's code leaves the address once it's read.
- Links that have been sent have to keep working, so their format and the order of the grid's tracks
  must not change.
- The map lists each made puzzle that's been opened or copied in the workshop, newest first, to play,
  copy or remove. Opening one again doesn't move it up. One that no longer works, as after a word
  leaves the list, is left off the map and costs no other progress.
- Adding a copied puzzle makes it the newest, bare and unsolved, unless it's there already. That
  changes no made puzzle's progress, nor which one a reload opens. ***Proved.*** Copy link in the workshop
  does just this, even if the browser won't copy, and opens nothing.
- The page asks before it removes a made puzzle, and goes on only after a yes. ***Proved,*** for every
  handler. It removes the one that it asked about, and if that was open, goes back to the last numbered
  puzzle. A move in another tab that still has it open puts it back on the map.

### How it's tested

The page tests play in a simulated browser or in Chromium, in windows from 320 by 256 up. Long runs of
moves, of changes to a draft and of copying and removing are compared with plain models, and so are
the spared words. The word lists, the first 200 puzzles, a link and the saves are compared with
records. The scripts in site/test record the built page's sound through Chromium's offline Web Audio,
send it raw keys and mouse buttons, run Fill in a real worker, and ask what a tap on every third pixel
would hit.

## Limits

- Stet's pages are experimental, and this one has only been tried in Chromium.
- Fill takes a few milliseconds for most drafts, but ten seconds or more for a rare one.
- Hint can pause the page for a few seconds on a very loose made puzzle. So can opening one, or
  changing the struck words, while one of its clue's words is struck.
- Ctrl+Z needs a keyboard layout that has a Z. The Undo button works with any.
- A browser that's killed can lose the last minute of progress.
- The wildwood repeats itself. Puzzle 39 has the shape and tiles of 28, and 101 of the first 500 repeat
  an earlier one like that.
- A link's words are only encoded, so anyone who decodes it can read them.
- Abbreviations, slurs and obscenities were taken off the list by hand, which can miss some. The owner
  has chosen to keep six words that can be slurs, such as LIMEY.

## To settle before release

- **May the word list be shipped?** It comes from Vim's US English dictionary, with a few words added.
  That licence hasn't been checked, and the site has no notice for it. The list still has oddities such
  as HIST and PIING, and insults such as FATSO, though a player can strike those out.
- **Does it sound right?** Nobody has listened. A visit's first sound is faint, since Chromium's
  limiter fades in: a tick peaks at a sixth of its level, and a tile's note at half.

## The code

| In site/src | What it has |
|-|-|
| rules/words, staircase, puzzle, board | The rules of play, with their claims |
| rules/struck, vocabulary | Struck words, and the words that count in a puzzle |
| rules/trail, shapes, drawing, wildwood, levels | The numbered puzzles |
| rules/search, hints | The top-down search, and the owl |
| rules/grid, draft, fill, made, link | A draft, Fill's search, and a made puzzle's code |
| rules/attempt, progress, shelf | What's saved of one puzzle, of the numbered ones and of the made ones |
| rules/music, marimba, layout, bar_shape | The notes, the synthesizer, and the picture's geometry |
| rules/proofs/ | The lemmas |
| game, saves, striking | The open puzzle, every puzzle's progress, and the struck words |
| workshop, filling, address | The draft, the Fill button, and following a link |
| scene | The choice between the open puzzle and the draft |
| hand, dragging, rolling, speaker | Taps and keys, drags, the balls, and Web Audio |
| views/ | What's drawn, each with its own styles |
| player, stored, rules/sketches, rules/samples | What the tests share, in .tests files |

The page uses Stet's look, dialogs, tooltips, icons and extra/undo, and leaves out these parts:

- extra/sortable reorders lists, but tiles swap between fixed places in a picture.
- widgets/shortcuts and widgets/list_keys don't fit, since letters are moves and bars aren't in a line.
- widgets/toasts fade, but the advice has to stay while it's true, and a copied link is reported on its
  own button, where it can be shown if copying fails.
- extra/data_table adds nothing to the struck words, which are one column in one order.
- widgets/combobox would suggest the very words that a parent wants gone.
