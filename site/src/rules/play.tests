import ./kept { nothing_kept }

const lunch = Family(:garden, 1)

fn play_after(moves: [Move]) -> Play {
  var play = Play(lunch, nothing_kept)
  for move in moves {
    _ = play.make(move)
    while play.sitting.phase is :counting(_) { play.tick() }
  }

  play
}

const every_move: List<Move> = [
  :shutter, :left, :right, :swap(1), :swap_at_pick, :pause, :step, :hint, :heart(0),
  :ask_to_start_again, :start_again,
]

fn allowed(play: Play) -> List<Move> { every_move.filter(move => play.allows(move)) }

test "a new sitting has nothing to start again, and its gap is at the right end" {
  expect allowed(play_after([])) == [Move.shutter, :left, :swap(1), :pause, :step, :hint]
}

test "only a heart is allowed while the timer runs, and a review has no aiming" {
  expect allowed(play_after([:shutter]))
    == [Move.shutter, :heart(0), :ask_to_start_again, :start_again]
  var play = play_after([:shutter, :shutter])
  _ = play.make(:shutter)
  expect allowed(play) == [Move.heart(0)]
}

test "a press, a swap, a hint, a heart and starting again are saved, and no other move is" {
  before = play_after([:shutter, :shutter, :left])
  expect allowed(before) == every_move
  saved = every_move.filter(move => {
    var play = copy before
    play.make(move)
  })

  expect saved == [Move.shutter, :swap(1), :swap_at_pick, :hint, :heart(0), :start_again]
}
