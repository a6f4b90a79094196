// The question that comes before each kind of Start over.
import widgets/dialog
import ./save { Consent }

// Returns whether the player said yes. app.stet claims that nothing is started over without that.
pub fn ask(asked: Consent) -> Bool {
  match asked {
    :practice => await dialog.confirm(
      "Start over, for practice?",
      detail: "Your score is kept, and practice earns no tassels. Her grudges stay the same.",
      accept: "Practice",
    )
    :give_up => await dialog.confirm(
      "Give up the second hunt, and start over?",
      detail: "It will be given up for good. Your score is kept, and practice earns no tassels or rosette.",
      accept: "Practice",
      is_destructive: true,
    )
    :erase(_) => await dialog.confirm(
      "Start this round over?",
      detail: "This round's tries will be erased, and nothing else. Your score is kept.",
      accept: "Erase",
      is_destructive: true,
    )
  }
}
