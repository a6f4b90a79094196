import ./morning { Morning }
import ./routine { Schedule }
import ./temper { Grudge }

pub type Coat = cream | caramel | smoke | rose | cocoa

// A morning, with the words and the llama that go with it.
pub data Story {
  title: Text,
  llama: Text,
  coat: Coat,
  gossip: Text,  // A hint, which is shown from the start.
  morning: Morning,
  morals: Map<Grudge, Text>,  // The comic's last line, for each of her grudges.
}

// For a morning that's written by hand, and so is checked as the page is built.
pub fn Story.written(
  title: Str,
  llama: Str,
  coat: Coat,
  gossip: Str,
  schedule: Schedule,
  morals: [(Grudge, Text)],
) -> Story {
  grudges = morals.map(((grudge, _)) => grudge)
  morning = Morning.of(schedule, grudges) else panic("{title} is impossible, or she doesn't sit")
  Story { title, llama, coat, gossip, morning, morals: Map.of(morals, entry => entry) }
}
