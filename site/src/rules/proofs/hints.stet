// Why the owl only runs out of hints once the puzzle is solved.
part of hints

proof fn any_answer_solves(board: Board, answer: [Letter], list: [Text]) {
  require is_answer(answer, board.puzzle, list)
  require every bar, tile in answer { board.letters[bar] == tile }
  claim board.is_solved(list)

  prove every route in board.puzzle.routes {
    board.spelling(route) == route.map(bar => some(answer[bar]))
  }
}
