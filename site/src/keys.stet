import widgets/shortcuts { Command }

// Giving an answer has no key, since a slip of the finger could cost many tries.
pub type Shortcut = replay | all | nothing | first_half | second_half | shortest

pub const commands: List<Command<Shortcut>> = [
  Command { id: :replay, label: "Replay, or skip to the end", keys: "r" },
  Command { id: :all, label: "Keep all", keys: "a" },
  Command { id: :nothing, label: "Keep none", keys: "n" },
  Command { id: :first_half, label: "Keep the first half", keys: "1" },
  Command { id: :second_half, label: "Keep the second half", keys: "2" },
  Command { id: :shortest, label: "Back to the shortest sit", keys: "b" },
]
