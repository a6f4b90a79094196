// The llama faces right, in a space that's 320 wide, with the ground at y = 310.
import ../step { Step }
import ../story { Coat }
import ./gear

const neck_and_body = """
  M197 84a24 24 0 0 0-2 27 24 24 0 0 0-2 27 22 22 0 0 0-9 26 26 26 0 0 0-29 1 26 26 0 0 0-30 0
  26 26 0 0 0-29 1 20 20 0 0 0-26 11 20 20 0 0 0-12 26 20 20 0 0 0 6 27 20 20 0 0 0 22 17
  21 21 0 0 0 30 4 22 22 0 0 0 30 0 22 22 0 0 0 30 0 21 21 0 0 0 28-6 21 21 0 0 0 22-20
  21 21 0 0 0 10-27 24 24 0 0 0 1-28 26 26 0 0 0 0-28 26 26 0 0 0 1-28 26 26 0 0 0-2-28z
  """

pub type Pose = standing | walking | sitting
pub type Mood = calm | pleased | wary | cross | haughty

// `stuck` is gear that lacks what it needs, which is drawn floating.
pub view Llama(
  coat: Coat,
  wearing: [Step],
  pose: Pose = :standing,
  mood: Mood = :calm,
  stuck: [Step] = [],
) {
  <g class="llama inked {coat.name} {pose.name} {mood.name}">
    <ellipse class="shadow" cx="146" cy="310" rx="104" ry="9"/>
    <g class="legs">
      for i, x in [104, 196, 80, 172] key i {
        <g transform="translate({x} 232)">
          <g class="leg" class.far={i < 2} class.out-of-step={i == 0 or i == 3}>
            <path class="wool" d="M-2 0 1 70q0 8 8 8h10q5-5-2-10L20 0z"/>
            if wearing.has(:socks) {
              <gear.Sock/>
            } else {
              <path class="hoof" d="M1 68v2q0 8 8 8h10q5-5-2-10z"/>
            }
          </g>
        </g>
      }
    </g>
    <g class="trunk">
      <gear.Layer steps={gear.behind} wearing={wearing} stuck={stuck}/>
      <Body/>
      <gear.Layer steps={gear.on_body} wearing={wearing} stuck={stuck}/>
      <g class="head">
        <Head mood={mood} has_tassels={wearing.has(:tassels)}/>
        <gear.Layer steps={gear.on_head} wearing={wearing} stuck={stuck}/>
      </g>
    </g>
    if pose == :sitting {
      <g class="folded">
        <path
          class="wool"
          d="M72 310q-8-20 14-20h34q14 10 0 20zM180 310q-8-18 14-18h42q16 8 2 18z"
        />
      </g>
    }
  </g>
}

view Body() {
  <path class="wool" d="M76 180a15 15 0 0 0-22-20 14 14 0 0 0-16 20 14 14 0 0 0 24 14z"/>
  <path class="wool" d={neck_and_body}/>
  <path
    class="curls"
    d="M78 208q4 8 12 5M118 226q6 7 13 1M196 218q7 6 13-2M208 176q6 6 13 0M148 194q6 7 13 1"
  />
}

view Head(mood: Mood, has_tassels: Bool) {
  for x in [228, 205] {
    <g transform="translate({x} 60)">
      <g class="ear">
        <path class="wool" d="M-8 2C-16-16-12-36 2-46 4-32 14-20 8 2z"/>
        <path class="inner-ear" d="M-2-6C-6-16-5-25-1-31 1-22 5-16 2-6z"/>
        if has_tassels { <gear.Tassel/> }
      </g>
    </g>
  }
  <path
    class="wool"
    d="M192 80c0-20 14-28 30-28 14 0 22 8 27 17 16 2 24 9 24 20 0 14-18 19-42 19-24 0-39-8-39-28z"
  />
  <path class="muzzle" d="M251 71c13 2 20 8 20 18 0 11-12 16-27 17-8-10-5-28 7-35z"/>
  <path
    class="wool"
    d="M202 60a9 9 0 0 1 5-14 10 10 0 0 1 17-3 9 9 0 0 1 14 9 7 7 0 0 1-9 9 9 9 0 0 1-13 1 9 9 0 0 1-14-2z"
  />
  <ellipse class="cheek" cx="219" cy="92" rx="8" ry="5"/>
  <path d="M262 80q4 0 5 4" fill="none"/>
  <Face mood={mood}/>
}

view Face(mood: Mood) {
  <g fill="none">
    match mood {
      :calm => {
        <circle class="pupil" cx="230" cy="77" r="4.5"/>
        <path d="M251 95q8 6 16 0"/>
      }
      :pleased => <path d="M223 79q7-9 14 0M249 93q9 10 19 0"/>
      :wary => {
        <circle cx="229" cy="77" r="8" fill="white" stroke-width="2"/>
        <circle class="pupil" cx="225.5" cy="78" r="3.5"/>
        <path d="M252 97h14"/>
      }
      :cross => {
        <path d="M221 73l17 4a8.7 8.7 0 0 1-17-4z" fill="white" stroke-width="2"/>
        <circle class="pupil" cx="227" cy="78.5" r="3.5"/>
        <path d="M218 71l22 6M251 99q8-6 16-2"/>
      }
      :haughty => <path d="M222 76q8 7 16 0M225 79l-3 4M231 80v5M251 99q8-6 16-2"/>
    }
  </g>
}
