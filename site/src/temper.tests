const vanity: List<Grudge> = [[:hat, :photo]]

test "order matters, and other steps in between don't" {
  expect sits(vanity, [:hat, :sneeze, :photo])
  expect sits(vanity, [:photo, :hat, :photo])
  expect not sits(vanity, [:photo, :hat])
  expect not sits(vanity, [:hat])
  expect not sits(vanity, [])
}

test "a treat only cancels a grudge that has begun and isn't complete" {
  expect not sits(vanity, [:hat, :apple, :photo])
  expect sits(vanity, [:apple, :hat, :photo])
  expect sits(vanity, [:hat, :photo, :apple])
  expect slights(vanity[0], [:hat, :apple, :hat, :hat, :photo]) == [2, 4]
}

test "the goat takes just the next treat" {
  expect sits(vanity, [:goat, :hat, :apple, :photo])
  expect not sits(vanity, [:hat, :apple, :goat, :photo])
  expect not sits(vanity, [:goat, :hat, :apple, :carrot, :photo])
  expect not sits(vanity, [:goat, :apple, :hat, :carrot, :photo])
}

test "either of two grudges is enough, but half of each isn't" {
  grudges: List<Grudge> = [[:hat, :photo], [:map, :watch]]
  expect sits(grudges, [:hat, :map, :watch])
  expect not sits(grudges, [:hat, :watch])
}

test "she hums only when a treat cancels something" {
  expect is_hummed(vanity, [:hat, :apple], 1)
  expect not is_hummed(vanity, [:hat, :apple], 0)
  expect not is_hummed(vanity, [:photo, :apple], 1)
  expect not is_hummed(vanity, [:hat, :goat, :apple], 2)
  expect not is_hummed(vanity, [:hat, :photo, :apple], 2)
}

const few_steps: List<Step> = [:hat, :photo, :map, :goat, :apple]

type Choice = Int where 0 <= it < 5

// The rules told another way: cut the steps at each treat that she eats, and look in each piece.
fn sits_by_pieces(grudge: [Step], steps: [Step]) -> Bool {
  var pieces: List<List<Step>> = [[]], is_goat_hungry = false
  for step in steps {
    if step == :goat {
      is_goat_hungry = true
    } else if step != :apple {
      pieces[pieces.size - 1].push(step)
    } else if is_goat_hungry {
      is_goat_hungry = false
    } else {
      pieces.push([])
    }
  }

  pieces.any(piece => has_in_order(piece, grudge))
}

fn has_in_order(steps: [Step], wanted: [Step]) -> Bool {
  first = wanted.first() else return true
  at = steps.find(first) else return false
  has_in_order(steps[at + 1..], wanted[1..])
}

test "she agrees with a plain model" (choices: List<Choice>) {
  steps = choices.map(choice => few_steps[choice])
  grudges: List<Grudge> = [[:hat, :photo], [:photo, :hat, :map], [:map, :map]]
  for grudge in grudges {
    expect is_offended(grudge, steps) == sits_by_pieces(grudge, steps)
  }
}
