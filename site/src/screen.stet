// What a tab is showing.
import ./save { Round }

// The first result is the scored one. It holds the round that's being played, since that decides
// where it leads.
pub type Screen = board(Round) | first_result(Round) | practice_result

// A tab is looking back once it has left this round by pressing "First result".
pub table Screen.of(round: Round, is_solved: Bool, is_looking_back: Bool) -> Screen {
  _                  | _     | true  => :first_result(round)
  _                  | false | false => :board(round)
  :scored or :second | true  | false => :first_result(round)
  :practice          | true  | false => :practice_result
}
