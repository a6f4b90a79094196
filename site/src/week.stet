// Five mornings that were written by hand. Each brings in one more way to be misled.
import ./story { Story }

pub const week: List<Story> = [monday, tuesday, wednesday, thursday, friday]

// The cause has a step in each half, and a copy of one of them that comes too early to count.
const monday = Story.written(
  "Monday",
  "Dolores",
  :cream,
  "It only takes two things to upset Dolores, but they have to come in the right order.",
  [
    :brush_neck, :brush_back, :photo, :pick_burrs, :comb_tail, :apple,
    :whistle, :halter, :tassels, :hat, :lead, :coffee,
    :blanket, :saddle, :cinch, :sneeze, :chest_strap, :basket,
    :potatoes, :pat_dog, :melon, :photo, :pan, :tent,
    :map, :lantern, :bell, :carrot, :parasol, :watch,
  ],
  [([:hat, :photo], "She will wear the hat. She will not have evidence of it.")],
)

// Most of the answer is harmless steps that the cause needs.
const tuesday = Story.written(
  "Tuesday",
  "Remedios",
  :caramel,
  "Remedios has sensitive ears. Some innocent steps will have to stay, to hold up the guilty.",
  [
    :wash_face, :whistle, :brush_neck, :clover, :trim_toes, :comb_tail,
    :halter, :bow, :lead, :sneeze, :bell, :sunglasses,
    :blanket, :map, :saddle, :chest_strap, :cinch, :coffee,
    :basket, :pan, :melon, :whistle, :tent, :guitar,
    :hen, :potatoes, :apple, :lantern, :photo, :scarf,
  ],
  [([:bell, :guitar], "She agreed to carry things. She did not agree to join a band.")],
)

// She's soothed twice before the cause runs its course, so there are several answers.
const wednesday = Story.written(
  "Wednesday",
  "Inés",
  :smoke,
  "Inés doesn't care what she carries. She's watching you. Listen for a hum when she's fed.",
  [
    :brush_back, :pat_dog, :pick_burrs, :coffee, :fly_spray, :apple,
    :watch, :halter, :pat_dog, :socks, :map, :carrot,
    :blanket, :pat_dog, :saddle, :cinch, :whistle, :lead,
    :basket, :coffee, :potatoes, :sneeze, :tent, :parasol,
    :photo, :pan, :watch, :hat, :clover, :lantern,
  ],
  [([:pat_dog, :coffee, :watch], "Time for the dog. Time for coffee. And now she's the slow one?")],
)

// The goat looks guilty, since she stands without him, but only because he takes her carrot.
const thursday = Story.written(
  "Thursday",
  "Perpetua",
  :rose,
  "Perpetua worries about her health. Everyone blames the goat, but all he does is eat.",
  [
    :sneeze, :brush_neck, :apple, :fly_spray, :wash_face, :trim_toes,
    :halter, :sneeze, :goat, :tassels, :blanket, :coffee,
    :scarf, :saddle, :socks, :cinch, :carrot, :basket,
    :melon, :pat_dog, :tent, :sneeze, :parasol, :potatoes,
    :watch, :guitar, :clover, :lead, :hen, :sunglasses,
  ],
  [
    (
      [:wash_face, :scarf, :sneeze],
      "A wet face, and a sick person's scarf. She is taking the day off.",
    ),
  ],
)

// A treat hides a second, shorter cause.
const friday = Story.written(
  "Friday",
  "La Duquesa",
  :cocoa,
  "La Duquesa has two grudges. She forgave one this morning, and it makes the shorter story.",
  [
    :brush_neck, :comb_tail, :trim_toes, :photo, :wash_face, :halter,
    :apple, :bow, :tassels, :whistle, :blanket, :goat,
    :saddle, :sunglasses, :cinch, :map, :socks, :carrot,
    :chest_strap, :basket, :tent, :coffee, :melon, :parasol,
    :hen, :pan, :lead, :clover, :bell, :watch,
  ],
  [
    ([:tassels, :hen], "Dressed like a queen, and then outranked by a chicken."),
    ([:trim_toes, :socks], "The finest pedicure in the Andes, and you put socks on it."),
  ],
)
