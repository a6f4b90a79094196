import ./helpers { morning_of }

test "each treat's fate is shown at its place in the whole morning" {
  steps = [Step.hat, :apple, :sneeze, :clover, :goat, :hat, :carrot, :photo]
  seen = events(morning_of(steps, [[:hat, :photo]]), Routine.keeping([0, 1, 3, 4, 6]))
  expect seen.map(event => (Int(event.position), event.reaction))
    == [(0, :none_shown), (1, :hummed), (3, :eaten), (4, :none_shown), (6, :stolen)]
}
