type Piece = Int where 0 <= it < 12
type Step = arrival(Piece) | losses(Piece, Piece) | pop_below(Piece)

test "runs agree with a fate for each piece" (steps: List<Step>) {
  var waiting = Waiting(), fates = List<Fate?>.filled(12, none)
  for step in steps {
    match step {
      :arrival(piece) => {
        waiting.add_arrival(piece)
        fates[piece] = :arrived
      }
      :losses(one_end, other_end) => {
        (first, last) = (min(one_end, other_end), max(one_end, other_end))
        waiting.add_losses(first, last)
        for piece in first..=last { fates[piece] = fates[piece] else :lost }
      }
      :pop_below(mark) => {
        while waiting.pop_below(mark) is some(run) {
          for piece in run.first..=run.last { expect fates[piece].take() == run.fate }
          expect fates[..=run.last].all(fate => fate is none) and run.last < mark
        }

        expect fates[..mark].all(fate => fate is none)
      }
    }

    for piece, fate in fates { expect waiting.fate_of(piece) == fate }
  }
}

test "a vast run of losses takes one entry, and an arrival splits it" {
  var waiting = Waiting()
  waiting.add_losses(0, Int.max_value())
  expect waiting.runs.size == 1
  waiting.add_arrival(5)
  waiting.add_losses(0, Int.max_value())
  expect waiting.runs.size == 3
  expect [4, 5, Int.max_value()].map(piece => waiting.fate_of(piece)) == [:lost, :arrived, :lost]
}
