// Tells an answer as a comic strip, with a panel for each step.
import ./art/llama { Mood }
import ./art/scene { Scene }
import ./events { events }
import ./routine { Position, Routine }
import ./step { Step }
import ./story { Story }
import ./temper { Grudge }

// A step that isn't a slight is only there because a later one needs it.
pub data Panel { key position: Position, step: Step, is_slight: Bool, thought: Text, scene: Scene }

pub data Comic { panels: List<Panel>, ending: Scene, moral: Text }

const shrugs: List<Text> = ["Fine.", "No objection.", "I'll allow it.", "If you must."]

pub fn tell(story: Story, answer: Routine) -> Comic {
  spec performed = answer.steps(story.morning.schedule)
  claim result.panels.map(panel => panel.position) == answer.positions()
  claim every i, panel in result.panels {
    panel.step == story.morning.schedule[panel.position] and panel.scene.done == performed[..=i]
  }

  claim result.ending.done == performed and result.ending.pose == :sitting

  // She complains of just the steps that complete one of her grudges, and the moral is its own.
  claim story.morning.blamed(answer) is some(grudge)
    and story.morning.grudges.has(grudge)
    and story.morals.get(grudge) == result.moral
    and blames(result.panels, grudge, performed)

  claim every panel in result.panels {
    if panel.is_slight { panel.thought == gripe(panel.step) } else { shrugs.has(panel.thought) }
  }

  steps = answer.steps(story.morning.schedule)
  grudge = story.morning.blamed(answer) else panic("she sits after any answer")
  slights = temper.slights(grudge, steps)

  var panels = List<Panel>()
  for i, event in events(story.morning, answer) {
    is_slight = slights.has(i)
    slights_so_far = slights.count(at => at <= i)
    thought = if is_slight { gripe(event.step) } else { shrugs[(i - slights_so_far) % shrugs.size] }
    mood = if not is_slight { Mood.calm } else if slights_so_far == 1 { :wary } else { :cross }
    scene = Scene { coat: story.coat, done: steps[..=i], mood, now: event }
    panels.push(Panel { position: event.position, step: event.step, is_slight, thought, scene })
  }

  ending = Scene { coat: story.coat, done: steps, pose: :sitting, mood: :haughty }
  Comic { panels, ending, moral: story.morals.get(grudge) else panic("each grudge has a moral") }
}

spec fn blames(panels: [Panel], grudge: Grudge, steps: [Step]) -> Bool {
  any places: List<Int> {
    temper.offends_at(grudge, steps, places)
      and every i, panel in panels { panel.is_slight == places.has(i) }
  }
}

table gripe(step: Step) -> Str {
  :brush_neck                  => "You're brushing it the wrong way."
  :brush_back                  => "That is the dog's brush."
  :comb_tail                   => "We are not that close."
  :pick_burrs                  => "I was saving those."
  :trim_toes                   => "All that fuss. These toes had better be seen."
  :wash_face                   => "Cold. Cold and wet."
  :fly_spray                   => "Those flies were my friends."
  :whistle                     => "Flat."
  :sneeze                      => "Directly. At. Me."
  :map                         => "So you don't know the way."
  :photo                       => "Delete that."
  :pat_dog                     => "Oh. The dog gets a pat."
  :watch                       => "Am I keeping you?"
  :coffee                      => "None for me, I see."
  :halter                      => "Red is not my color."
  :lead                        => "I know where the mountain is."
  :bell                        => "Must I jingle?"
  :tassels                     => "Royal tassels. I expect royal treatment."
  :hat                         => "I look like a mushroom."
  :sunglasses                  => "Who turned off the Andes?"
  :scarf                       => "This has been coughed in."
  :socks                       => "Socks. Outdoors."
  :bow                         => "Am I a present?"
  :blanket                     => "This is made of my cousin."
  :saddle                      => "Ah. So it's work."
  :cinch                       => "I was breathing with that."
  :chest_strap                 => "And another strap."
  :basket                      => "Wicker. How rustic."
  :potatoes                    => "We own enough potatoes."
  :melon                       => "Who takes a melon up a mountain?"
  :pan                         => "Clang, clang, all day long."
  :tent                        => "So you get a roof."
  :hen                         => "She has legs."
  :guitar                      => "You know one song."
  :parasol                     => "The luggage gets shade?"
  :lantern                     => "We'll be out after dark?"
  :goat                        => "Who invited him?"
  :apple or :carrot or :clover => "Is this a bribe?"
}
