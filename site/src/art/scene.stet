// The yard, with the llama in it. The stage and the comic's panels are both drawn by this.
import ../events { Event }
import ../step { Step }
import ../story { Coat }
import ./goat { Goat }
import ./llama { Llama, Mood, Pose }
import ./picture { Picture }

pub data Scene {
  coat: Coat,
  done: List<Step>,
  stuck: List<Step> = [],
  pose: Pose = :standing,
  mood: Mood = :calm,
  now: Event? = none,  // The step that's being done at this moment.
}

// The backdrop runs past the viewBox, so that it fills a frame of any shape. The sky is the
// frame's own background.
pub view Yard(scene: Scene, is_close: Bool = false, ...svg) {
  <svg
    viewBox={if is_close { "10 0 380 330" } else { "-80 -16 480 350" }}
    preserveAspectRatio="xMidYMax meet"
    role="img"
    ...
  >
    <Backdrop/>
    if scene.done.has(:goat) { <g class="goat" transform="translate(-76 222)"><Goat/></g> }
    <Llama
      coat={scene.coat}
      wearing={scene.done}
      stuck={scene.stuck}
      pose={scene.pose}
      mood={scene.mood}
    />
    if scene.now is some(event) { <Prop event={event} key={event.position}/> }
    if scene.pose == :sitting {
      <text class="noise" x="286" y="284" transform="rotate(-8 286 284)">"FLUMP"</text>
    }
  </svg>
}

view Backdrop() {
  <circle cx="-22" cy="42" r="30" fill="#ffe59a"/>
  <path
    d="M-800 280l260-170 170 110 150-130 130 110 70-84 130 110 110-70 110-78 130 140 120-100 540 162z"
    fill="#a5b9d8"
  />
  <path
    d="M-20 116l-30 36 20-6 10 14 12-14 24 1zM330 78l-45 32 26-2 12 16 13-17 26 5z"
    fill="white"
  />
  <path
    d="M-800 250q300-50 620-10 120-44 300-4 200-44 380-6 300-30 620 20v60H-800z"
    fill="#b2cc8c"
  />
  <path d="M-800 280q960-24 1920 0v200H-800z" fill="#efd49b"/>
  <path
    d="M-52 274v-40m0 26q-14 0-14-16m14 8q13 0 13-14M420 276v-34m0 22q12 0 12-14"
    class="cactus"
  />
}

// What's being done appears beside her nose, unless the goat has it.
view Prop(event: Event) {
  (x, y) = if event.reaction == :stolen { (-26, 176) } else { (322, 96) }

  <g transform="translate({x} {y})">
    <g class="prop">
      <circle class="inked" r="38" fill="white"/>
      <Picture step={event.step} size={54}/>
      if event.reaction == :hummed {
        <text class="noise hum" y="-48" text-anchor="middle">"♥ hmmm"</text>
      }
      if event.reaction == :stolen {
        <text class="noise" y="-48" text-anchor="middle">"MINE"</text>
      }
    </g>
  </g>
}
