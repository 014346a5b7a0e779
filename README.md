# The Forest Xylophone

A word puzzle that you can hear. Wooden balls roll down a xylophone whose tracks split and rejoin.
Put a letter tile on each bar, so that every route from top to bottom spells a word. A word rings out
as a marimba phrase, and a broken route goes dull at the letter where it fails.

There's a trail of twelve hand-made puzzles, and then a wildwood of puzzles that are grown from their
numbers. The page synthesizes all of its sound, and keeps your progress in the browser.

It's written in Stet, whose pages are experimental. It has only been tried in Chromium.

    stet run --watch    # serves it at http://127.0.0.1:8080
    stet test           # needs Node 22.15 or later, and Chromium
    stet prove
    stet release        # writes the site to site/dist

## Playing

- **Place a tile** by dragging it, by tapping it and a bar, or by typing its letter. Tiles swap if
  the bar is taken. To take one back, drag it away or tap its empty slot in the rack.
- **Roll the balls** to hear every route in turn, or choose a route in the list to hear it alone.
- **Hint** has the owl place a tile. It keeps to the clue's words, unless you're halfway to others.
- The arrow keys move between bars, Enter picks up and puts down, Backspace rubs out, and Ctrl+Z undoes.

## Where the brief was silent

- **Switches count.** If each one flipped at every ball, two in a row would stay in step and miss half
  of their routes. So a switch sends one ball to a side for each route on that side, and then flips.
- **A bare bar could be any letter.** It only ticks, and the letters after it are still judged.
- **No puzzle has two tiles alike,** and each tile has its own note of a pentatonic scale. That's
  what gives each route its own melody.
- **The list** has 8,338 words of three to five letters. It was taken from the US English spelling
  dictionary that comes with Vim, with abbreviations, slurs and obscenities struck out by hand and a
  few words added. Wildwood puzzles can always be solved from a shorter list of familiar words.

## The rules that it keeps

These are proved, for calls that return:

- A bar holds one letter, which every route over it reads. Only the puzzle's own tiles are ever on
  the bars, and none is on two. Placing a tile moves nothing but that tile and the one it displaces.
- A route's melody is dull from the first letter that no listed word of its length could continue
  with, and nowhere before that. Every lettered bar before it rings.
- A puzzle counts as solved exactly when every route is a listed word, whichever words they are.
- Every puzzle's tiles can complete all its routes together. This is checked whenever a puzzle is
  made, and the proof is that no puzzle can exist without passing. That the trail's and the wildwood's
  puzzles do pass is only tested, for every clearing and every shape.
- A round of balls has every route of the staircase once, and nothing else.
- No two routes that spell words have the same notes.
- Any hint that's given changes the board, and is part of a lettering that completes every route.

These are only tested:

- The switches point where the next ball goes, and move just as real counting switches would.
- The ball follows its route, and the page plays each bar's sound as the ball strikes it.
- The marimba is in tune, no single sound clips, and a dull bar dies quickly. The sound has been
  measured, but nobody has listened to it.
- The search finds every answer, on the four smallest puzzles, and hints alone finish each clearing.
- Reading a staircase from its drawing, and all that the page shows and does: taps, keys, drags that
  are interrupted, Undo, saving, two tabs, and fitting small screens.

## The code

| In site/src | What it has |
|-|-|
| rules/words, staircase, puzzle, board | The rules above, with their claims |
| rules/trail, shapes, drawing | The puzzles, drawn as text, and their reader |
| rules/search, hints, wildwood, levels | The search behind both hints and new puzzles |
| rules/music, marimba, layout | The notes, the synthesizer, and the picture's geometry |
| game, hand, dragging, rolling, speaker | The page's state, its input, the balls, and Web Audio |
| views/ | What's drawn, each with its own styles |

The page uses Stet's look, dialogs, tooltips, icons and extra/undo. It leaves out extra/sortable,
which reorders lists, since tiles here swap between fixed places in a picture. It leaves out
widgets/shortcuts and widgets/list_keys, since the letters are moves and the bars aren't in a line,
and widgets/toasts, since the one line of advice has to stay up for as long as it's true.
