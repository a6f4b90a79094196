// Answers and saves for tests to start from. Steps are numbered as on the cards, from 1, and are
// only turned into positions, from 0, here.
import ./attempt { Attempt }
import ./routine { Routine }
import ./save { Save }

pub const monday = 1
pub const friday = 5

// Monday's answer, and Friday's two.
pub const hat_and_photo: List<Int> = [10, 22]
pub const toenails_and_socks: List<Int> = [3, 17]
pub const tassels_and_hen: List<Int> = [9, 11, 13, 21, 25]

pub fn positions_of(cards: [Int]) -> List<Int> { cards.map(card => card - 1) }

pub fn routine_of(cards: [Int]) -> Routine { Routine.keeping(positions_of(cards)) }

pub fn attempt_of(tries: [List<Int>], answer: List<Int>? = none) -> Attempt {
  Attempt {
    tries: tries.map(cards => positions_of(cards)),
    answer: answer.map(cards => positions_of(cards)),
  }
}

pub fn save_of(scored: Attempt, second: Attempt? = none, practice: Attempt? = none) -> Save {
  Save { tries: scored.tries, answer: scored.answer, second, practice }
}

// Friday, solved with the toenails and the socks, after these tries and in three more.
pub fn friday_solved(after: [List<Int>] = []) -> Attempt {
  attempt_of(after + [toenails_and_socks, [17], [3]], answer: toenails_and_socks)
}

// Different routines of two steps, each of which can be done on Friday, and leaves her standing.
pub fn misses(count: Int) -> List<List<Int>> {
  require 0 <= count <= 28

  List.filled_by(count, i => [1 + i % 7, 9 + i / 7])
}
