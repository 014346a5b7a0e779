// The staircases of the wildwood. Each can be lettered with a hundred or more different handfuls of
// tiles.

pub const drawings: List<Text> = [
  `
        *
       / \
      #   #
     / \ / \
    #   #   #
     \ / \ /
      #   #
    `,
  `
        *
       / \
      #   #
       \ /
        #
       / \
      #   #
     / \   \
    #   #   #
    `,
  `
        *
         \
          #
         / \
        #   #
       / \ /
      #   #
     / \ /
    #   #
    |   |
    #   #
    `,
  `
        *
       / \
      #   #
       \ / \
        #   #
       /|   |
      # |   |
     / \|   |
    #   #   #
    `,
  `
        *
       / \
      #   #
     / \ / \
    #   #   #
     \ /   /
      #   #
       \ / \
        #   #
    `,
  `
        *
       / \
      #   #
     / \ /
    #   #
    |   |
    #   |
    |   |
    #   #
     \ / \
      #   #
    `,
  `
        *
       / \
      #   #
     / \ /
    #   #
     \ / \
      #   #
       \ / \
        #   #
    `,
  `
        *
        |\
        | #
        |  \
        #   #
       / \ /
      #   #
     / \ / \
    #   #   #
    `,
  `
        *
       / \
      #   #
     / \ / \
    #   #   #
    |\ / \ /
    | #   #
    |  \ /
    #   #
    `,
  `
        *
       / \
      #   #
     / \ / \
    #   #   #
    |   |   |
    #   #   #
     \ / \ /
      #   #
    `,
  `
        *
       / \
      #   #
     / \ /
    #   #
    |\ / \
    | #   #
    |  \ / \
    #   #   #
    `,
]
