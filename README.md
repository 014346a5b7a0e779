# The Forest Xylophone

A word puzzle that you can hear. Wooden balls roll down a xylophone whose tracks split and rejoin.
Put a letter tile on each bar, so that every route from top to bottom spells a word. A word rings out
as a marimba phrase, and a broken route goes dull at the letter where it fails.

There's a trail of twelve hand-made puzzles, and then a wildwood of puzzles that are grown from their
numbers. In the workshop you can make your own, and send it as a link. The page synthesizes all of
its sound, and keeps your progress in the browser.

It's written in Stet, whose pages are experimental. It has only been tried in Chromium.

    stet run --watch       # serves it at http://127.0.0.1:8080
    stet test --scripts    # needs Node 22.15 or later, and Chromium on PATH or at CHROME_PATH
    stet prove
    stet release           # writes the site to site/dist

## To settle before release

- **May the word list be shipped?** It comes from Vim's US English dictionary, whose licence hasn't
  been checked, and the site has no notice for it. It still has oddities such as HIST and PIING, and
  insults such as FATSO, though a player can strike those out.
- **Does it sound right?** Nobody has listened. A visit's first sound is faint, since Chromium's
  limiter fades in: a tick peaks at a sixth of its level, and a tile's note at half.

## Limits

- Fill can take ten seconds or more on a rare draft.
- Hint can pause the page for a few seconds on a very loose made puzzle. So can opening one, or
  changing the struck words, while one of its clue's words is struck.
- Ctrl+Z needs a keyboard layout that has a Z. The Undo button works with any.

## Playing

- **Place a tile** by dragging it, by tapping it and a bar, or by typing its letter. Tiles swap if
  the bar is taken. To take one back, drag it away or tap its empty slot in the rack.
- **Roll the balls** to hear every route in turn, or choose a route in the list to hear it alone.
- **Hint** has the owl place a tile. It keeps to the clue's words, unless you're halfway to others.
- The arrow keys move between bars, Enter picks up and puts down, Backspace rubs out, and Ctrl+Z undoes.

## Struck words

The trail map leads to them. Type a listed word, in either case and with any spaces around it, to
strike it out. Anything else, or a word that's struck already, gets a sentence and changes nothing.
They're listed in alphabetical order, each with a button that brings it back.

- **In play, a struck word is as if it weren't listed,** for the routes' marks and sound, the advice,
  the owl, and whether the puzzle is solved. A change shows at once in every tab, and survives a reload.
- **Every puzzle can still be completed.** That's the brief's rule, and it comes first. If the struck
  words leave a puzzle no answer, as FOG does the first, the fewest that give it one are *spared*: they
  count in that puzzle alone. A tie goes to the set with the most of the clue's words, and then to the
  one that comes first when each is in alphabetical order. A line under the clue says how many are
  spared, and doesn't give them away.
- **A clue gets a warning** under it whenever one of its words doesn't count in the puzzle. That says
  there's another answer, and doesn't name the word. A made puzzle whose clue is blank gets none.
- **Striking a word or bringing it back** never moves a tile or takes a solved mark off the map, and
  Undo has no part in it. If it leaves a puzzle's tiles solving it, that puzzle gets its mark, open or not.
- **The owl's earlier marks stay** until its next hint, which drops those that no longer fit.
- **The list is kept in this browser,** apart from all progress. If it can't be read, nothing is struck.
- **The puzzles themselves don't change,** and nor do their clues. The workshop keeps the whole list,
  and a link carries nothing about struck words.

## The workshop

The trail map leads to it. There's one draft, which starts as The Crossing's staircase, bare.

- **Tracks.** Under the hopper are rows of 2, 3, 2, 3 and 2 places. A track leads from the hopper or
  a bar to the nearest place on either side in the next row, or straight down two rows. At most two
  leave one spot. A place has a bar exactly when a ball can reach it, and a bar that goes takes its
  letter and tracks along. A route ends at a bar that no track leaves. Each track has a knob that
  turns it on and off, by a tap, Enter or Space. A knob reaches a little past its rim, but a tap on any
  part of a bar that can be seen chooses that bar.
- **Letters.** Any letter can go on a bar, and none on two: one that's in use moves or swaps. They're
  tapped, typed or dragged as tiles are, but silently, and a finger that slides up or down the picture
  scrolls the page. Choose a bar and then the rack's last slot to rub one out.
- **Undo** takes back each change to tracks or letters, and a Fill or a Clear is one change. The draft
  survives a reload. Tabs share it, and a change in one ends the other's Undo.
- **Fill** letters the bare bars to make every route a listed word, with only familiar words if that
  can be done. It never changes a letter that's there, and says that there's no way only when there's
  none. A rare word that the maker has finished doesn't let rare ones into the other routes. A search
  shows that it's working, and ends at Stop or any change to the tracks or letters. Most take a few
  milliseconds on a desktop.
- **Sharing** needs two routes or more, each a listed word. The name has up to 24 characters, or else
  is "A made puzzle", and the clue has up to 80. The link holds the whole puzzle, so it needs no server.
  A character is a Unicode code point, so 🐈 is one and a flag is two. Longer text isn't cut, but
  can't be shared. A name of only spaces counts as none, and otherwise spaces are kept as typed.
- **Copy link** also puts the puzzle on the map, bare and unsolved, even if the browser won't copy. It
  opens nothing, and changes no puzzle's progress.

## Made puzzles

- A link opens just the puzzle that was made, with the maker's letters as its tiles. Any listed words
  solve it, and the owl treats the maker's words as the clue's.
- No ball seems to pass through a bar that isn't on its route. If there's one straight below a
  route's last bar, that route's bowl hangs above it.
- The same tracks, lettering, name and clue are the same puzzle, and any difference makes another.
- The map lists each one that's been opened, or copied in the workshop, newest first, to play, copy or
  remove. Opening or copying one again doesn't move it up. Removing the open one goes back to the last
  numbered puzzle, and a move in another tab that still has it open puts it back on the map.
- A link's code leaves the address once it's read, so a reload opens whichever puzzle was last played.
- A link that's cut short, or holds what the workshop couldn't have shared, gets a sentence and the
  player's usual puzzle. Nothing from it is kept.
- Making, playing or removing a puzzle never changes another's progress, and nor does a kept puzzle
  that no longer works, as after a word leaves the built-in list. That one is left off the map.
- Links that have been sent have to keep working, so their format and the order of the grid's tracks
  can't change. The words are only encoded, and anyone who decodes a link can read them.

## Where the brief was silent

- **Switches count.** If each one flipped at every ball, two in a row would stay in step and miss half
  of their routes. So a switch sends one ball to a side for each route on that side, and then flips.
- **A bare bar could be any letter.** It only ticks, unless its route has already gone dull, and
  the letters after it are still judged.
- **No puzzle has two tiles alike,** and each tile has its own note of a pentatonic scale. That's
  what gives each route its own melody.
- **The list** has 8,327 words of three to five letters. It was taken from the US English spelling
  dictionary that comes with Vim, with a few words added. Abbreviations, slurs and obscenities were
  struck out by hand, which can miss some. Wildwood puzzles can always be solved from a shorter list
  of familiar words.
- **A number always means the same puzzle,** since a save has only the number and the letters, and no
  version. No more numbered puzzles are planned, and the shapes and familiar words stay as they are.
- **The wildwood repeats itself.** Puzzle 39 has the shape and tiles of 28, and 101 of the first 500
  repeat an earlier one like that.
- **The owl may move a tile that's right for another answer,** if the player is less than halfway to
  one that isn't the clue's, or has left an earlier hint.
- **Undo only restores tiles,** so the owl's marks don't come back after a solved puzzle is cleared.
- **Backspace on a bare bar rubs out the bar before,** as in a crossword, even if typing had skipped
  over that one.
- **Saving is light.** A browser that's killed can lose the last minute of progress. One unreadable
  entry in the numbered puzzles' save starts them all over, though the old text is kept in storage.
- **Two tabs on one puzzle** share its tiles and hints. A move in one ends the other's Undo.

## The rules that it keeps

These rules are proved, unless a line says otherwise. The proofs share three gaps:

- They cover the answers that the rules give, and not how long one takes, or that there's no crash.
- All but the last two stop short of the page. That it draws, plays and saves those answers, and goes
  by the player's struck words, is only tested.
- Turning a workshop draft into a staircase, for Fill or for a link, is only tested.

**Playing.** A word here is one that counts in the puzzle: it's listed, and either unstruck or spared.

- A bar holds one letter, which every route over it reads. Only the puzzle's own tiles are ever on
  the bars, and none is on two. Placing a tile moves nothing but that tile and the one it displaces.
- A route's melody is dull from the first letter that no word of its length could continue with, and
  nowhere before that. Every lettered bar before it rings.
- A puzzle counts as solved exactly when every route is a word, whichever words they are.
- A round of balls takes every route of the staircase once, and no other.
- A ball always goes the way that a switch points. A switch counts only the balls that pass it, and
  starts over when it has counted one for each route below it.
- No two routes that spell words play the same tune.
- The search behind hints and wildwood puzzles finds only real answers. If there's one, it finds one,
  and when it's asked for them all it misses none.
- There's a hint exactly when the puzzle is unsolved. It gives a tile for a bar that doesn't have that
  tile yet, and it fits an answer along with all the owl's other marks. The owl keeps its earlier
  marks, unless no answer fits them all.
- A saved board is restored just as it was. From a damaged one, a tile only comes back on a bar where
  the save has it.

**Struck words**

- Striking adds just the word that was typed, and is refused exactly when that's unlisted or struck
  already. Bringing one back removes just that one. They're put in alphabetical order.
- Whatever is struck, a puzzle can still be completed. With nothing struck, the whole list counts.
- If a puzzle can be done without any struck word, nobody can win it with one. Otherwise, as few as
  possible are spared. A tie goes to the most of the clue's words, and then by the alphabet.
- A clue is found to be misleading exactly when its own answer no longer solves the puzzle, and there's
  then another that does.

**The workshop and made puzzles**

- In any draft, a track only leaves the hopper or a bar, at most two leave one spot, only bars have
  letters, and no letter is on two. A track is refused only if it would break that. Turning one off
  also removes just what no ball can reach any more.
- Fill never changes a track, or a letter that's there. Its search makes every route a listed word,
  gives up only if there's no way, and adds only familiar words whenever it can. That the draft then
  gets what the search found is only tested.
- A link's code opens the very puzzle that was shared. That every finished draft can be shared, and
  that a link that's cut short opens nothing, are only tested.
- Any puzzle that a link opens has two routes or more, and tiles that complete them all. The limits on
  its name and clue are only tested.
- Saving or removing a made puzzle leaves every other made puzzle's progress as it was.
- Keeping a copied puzzle adds it as the newest, unless it's there already. It changes no made puzzle's
  progress, nor which of them a reload opens. That Copy link does just this is only tested.
- The page asks before it removes a made puzzle, and goes on only after a yes. That it removes the one
  that it asked about is only tested. If their whole save can't be read, they all go without a question.
- The page reads the saved board or draft before it saves a move. That this keeps one tab from
  overwriting another's move is only tested.

These are checked as the page runs:

- Every puzzle's tiles can complete all its routes together. This is checked whenever a puzzle is
  made. It's proved that no puzzle can exist without passing, and that the check accepts just the
  answers that work and have small letters, no two alike. That the trail's and the wildwood's
  puzzles do pass is only tested, for every clearing and every shape.
- A link's puzzle gets the same check. The link is also refused unless sharing that puzzle would give
  the same code, so no puzzle has two.
- The rules are only asked about bars and tiles that exist, and hints about their own puzzle.
- No sound is sent to the speaker more than 30 ms ahead, so none is left waiting after Stop.

These are only tested:

- On every clearing and shape, the page leans each switch the ball's way, plays each bar's note on
  its beat, and lands the ball in its own bowl.
- The sound reaches the speakers. site/test/sound.mjs records the built page through Chromium's
  offline Web Audio, and measures its notes, dull bars, rhythm, stereo and echo, and that the largest
  puzzle's tune doesn't clip. No real sound card is involved, and nobody has listened to it.
- The marimba is in tune, no single sound clips, and a dull bar dies quickly.
- Muting silences the page within a tenth of a second, ringing notes and echo included. The compiler
  checks that only one function sends notes to the speaker.
- Puzzles don't change under a save. The first 200 and two far ones are compared with a record, and
  so is the list of familiar words.
- Hints alone finish a puzzle within one for each bar, even if a save has marks that fit no
  answer, and they keep to the clue's words.
- The page saves each move under the right puzzle, reads a known save, and copes with a damaged one.
  Runs of moves, Undo and reloads are compared with a plain list of letters. A move in a tab that has
  fallen behind another does what it would in a new one.
- Made puzzles and the draft are saved apart from the numbered puzzles, whose save they don't change.
  A bad link saves nothing, and a damaged entry costs no other. A known link still opens its puzzle.
- Play goes by the words that count, in every tab, and the workshop and its links go by the whole list.
  Striking a word or bringing it back moves no tile and takes no solved mark away, and marks any
  puzzle that it leaves solved.
- A clue has its warning exactly when its own answer doesn't win, and the spared words are those that
  trying every set of struck words would choose.
- Runs of copying, playing and removing made puzzles in two tabs are compared with a plain list.
- Runs of changes to a draft are compared with a plain list of tracks and letters.
- On generated staircases, a ball keeps clear of every bar that's off its route.
- The page keeps running during Fill. site/test/workshop.mjs tries that with a real worker.
- A tap reaches the bar, knob or track that it should. That script tries every third pixel of them.
- The word list has none of some thirty known slurs, and is compared with a record.
- Reading the word list, and a staircase from its drawing.
- All else that the page shows and does: advice, taps, keys, drags that are interrupted, and fitting
  windows from 320 by 256 up. site/test/input.mjs sends it Caps Lock and each mouse button.

## The code

| In site/src | What it has |
|-|-|
| rules/words, staircase, puzzle, board | The rules above, with their claims |
| rules/struck, vocabulary | The player's struck words, and the words that count in a puzzle |
| rules/trail, shapes, drawing | The puzzles, drawn as text, and their reader |
| rules/search, hints, wildwood, levels | The search behind both hints and new puzzles |
| rules/grid, draft, fill | The workshop's places and tracks, a draft, and Fill's search |
| rules/made, link, shelf | A made puzzle, its link's code, and the saved list of them |
| rules/proofs/ | The lemmas for the two searches |
| rules/music, marimba, layout | The notes, the synthesizer, and the picture's geometry |
| game, hand, dragging, rolling, speaker | The page's state, its input, the balls, and Web Audio |
| workshop, filling, address | The draft's state, the Fill button, and following a link |
| scene | The open puzzle or the draft, whichever the hand and the views are working on |
| views/ | What's drawn, each with its own styles |

The page uses Stet's look, dialogs, tooltips, icons and extra/undo. It leaves out extra/sortable,
which reorders lists, since tiles here swap between fixed places in a picture. It leaves out
widgets/shortcuts and widgets/list_keys, since the letters are moves and the bars aren't in a line,
and widgets/toasts, since the one line of advice has to stay up for as long as it's true. A
copied link is reported on its own button, where the link can also be shown if copying fails.
Struck words are a plain list, since one column in one order needs nothing from extra/data_table.
Their field isn't widgets/combobox, whose suggestions would show the very words that a parent wants gone.
