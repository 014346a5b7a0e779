// The hand-made puzzles, in the order that they're met. Each is drawn with its answer.

pub data Clearing { name: Text, clue: Text, drawing: Text }

pub const clearings: List<Clearing> = [
  Clearing {
    name: "First Light",
    clue: "One hangs in the air. The other lies on the ground.",
    drawing: `
        *
       / \
      f   l
       \ /
        o
        |
        g
      `,
  },
  Clearing {
    name: "The Crossing",
    clue: "Something with a bushy tail slips through the mist.",
    drawing: `
        *
       / \
      b   f
       \ /
        o
       / \
      x   g
      `,
  },
  Clearing {
    name: "River Landing",
    clue: "The long routes float and grunt. The short ones skip a bar.",
    drawing: `
        *
       /|
      b |
       \|
        o
        |
        a
       / \
      t   r
      `,
  },
  Clearing {
    name: "Birch Grove",
    clue: "A songbird sits on what a tree wears.",
    drawing: `
        *
       / \
      b   l
       \ /
        a
       / \
      r   c
       \ /
        k
      `,
  },
  Clearing {
    name: "Reed Bed",
    clue: "A tall bird wades by a hollow in the rock.",
    drawing: `
        *
        |
        c
        |\
        | r
        |/
        a
       / \
      n   v
       \ /
        e
      `,
  },
  Clearing {
    name: "Long Grass",
    clue: "It has no legs, and it never blinks.",
    drawing: `
          *
          |
          s
         / \
        n   t
         \ /
          a
         / \
        k   r
         \ /
          e
      `,
  },
  Clearing {
    name: "Thrush Hollow",
    clue: "What a thrush does, and what it makes.",
    drawing: `
          *
         / \
        s   r
       / \ /
      o   i
       \ / \
        n   d
        |   |
        g   e
      `,
  },
  Clearing {
    name: "The Burrows",
    clue: "A velvet digger lives under an evergreen.",
    drawing: `
          *
         / \
        m   p
       / \ / \
      o   i   a
       \ / \ /
        l   n
         \ /
          e
      `,
  },
  Clearing {
    name: "Wolf Hour",
    clue: "The light is going, and something has teeth.",
    drawing: `
          *
         / \
        d   b
       / \ / \
      u   a   i
      |   |   |
      s   r   t
       \ / \ /
        k   e
      `,
  },
  Clearing {
    name: "Lantern Path",
    clue: "One flies to the lamp. Another slides away from it.",
    drawing: `
          *
          |\
          | s
          |  \
          m   n
         / \ /
        o   a
       / \ / \
      t   r   k
       \   \ /
        h   e
      `,
  },
  Clearing {
    name: "Fern Valley",
    clue: "Ferns sow themselves out of the sun, beside an open place.",
    drawing: `
          *
         / \
        s   g
       / \   \
      p   h   l
       \ / \ /
        o   a
         \ / \
          r   d
           \ /
            e
      `,
  },
  Clearing {
    name: "The Old Oak",
    clue: "A long-legged bird nests above a pile of rock.",
    drawing: `
          *
         / \
        s   b
         \  |
          t |
         / \|
        o   a
       / \ / \
      n   r   c
       \ / \ /
        e   k
      `,
  },
]
