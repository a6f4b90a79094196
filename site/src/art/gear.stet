// What a llama can wear or carry. Each piece is drawn where it belongs on her.
import ../step { Step }

pub const red: Literal = "#d9412f"
pub const pink: Literal = "#e8508f"
pub const gold: Literal = "#f6b93b"
const teal: Literal = "#1f9e96"
const green: Literal = "#5fa84a"
const blue: Literal = "#4673c9"
const leather: Literal = "#96552b"
pub const straw: Literal = "#e2b866"

// The pieces of each layer, from back to front.
pub const behind: List<Step> = [:parasol, :guitar, :lantern]

pub const on_body: List<Step> = [
  :bow, :blanket, :chest_strap, :cinch, :saddle, :tent, :hen, :potatoes, :melon, :basket, :pan,
  :bell, :scarf,
]

pub const on_head: List<Step> = [:halter, :lead, :sunglasses, :hat]

pub view Layer(steps: [Step], wearing: [Step], stuck: [Step]) {
  for step in steps if wearing.has(step) {
    <g class="piece" class.stuck={stuck.has(step)} data-gear={step.name}>
      if step.kind == :loading { <Load step={step}/> } else { <Tack step={step}/> }
    </g>
  }
}

view Strap(d: Str, color: Literal, width: Int = 5) {
  <path d={d} fill="none" stroke-width={width + 5}/>
  <path d={d} fill="none" stroke={color} stroke-width={width}/>
}

pub view Sock() {
  <g data-gear="socks">
    <path d="M-1 40 1 70q0 8 8 8h10q5-5-2-10l2-28z" fill="white"/>
    <path d="M3 47h12M3 59h11" stroke={red} stroke-width="5"/>
  </g>
}

pub view Tassel() {
  <g data-gear="tassels" stroke-width="2">
    <path d="M1-44-17-34l9 9z" fill={gold}/>
    <circle cx="2" cy="-46" r="6.5" fill={pink}/>
  </g>
}

view Tack(step: Step) {
  match step {
    :halter => {
      <Strap d="M248 70q-7 18-3 37M244 90l-40 2q-8-8-8-22" color={red} width={4}/>
      <circle cx="244" cy="90" r="4.5" fill={gold} stroke-width="2"/>
    }
    :lead => <Strap
      d="M246 108c2 40 44 34 42 72-1 22-24 22-22 4 1-8 10-12 20-16"
      color={blue}
      width={4}
    />
    :bell => {
      <Strap d="M194 140q22 16 45 6" color={teal}/>
      <circle cx="230" cy="179" r="4" fill={leather}/>
      <path d="M216 177q4-4 4-13a10 10 0 0 1 20 0q0 9 4 13z" fill={gold}/>
    }
    :hat => {
      <path d="M201 47c-3-32 39-32 36 0z" fill="#57456b"/>
      <path d="M204 40h30" stroke={pink} stroke-width="6" stroke-linecap="butt"/>
      <path d="M190 45q29 5 58 0 2 10-29 10t-29-10z" fill="#57456b"/>
    }
    :sunglasses => {
      <path d="M218 72l-20-4M240 72h9" fill="none"/>
      <path d="M217 69h25q1 18-12 18t-13-18z" fill="#2c3a55"/>
      <path d="M224 80l6-7" stroke="white" stroke-width="2"/>
    }
    :scarf => {
      <path d="M198 120l-14 36 16 5 12-37z" fill={green}/>
      <path d="M191 107q24 12 50 3 5 8 0 17-26 9-51-3-4-9 1-17z" fill={green}/>
      <path d="M204 115v9M217 117v9M230 116v9M191 149l9 3" stroke="#fff3c4"/>
    }
    :bow => {
      <path d="M58 176 40 164l-3 24zM58 176l15-18 7 24z" fill={pink}/>
      <circle cx="58" cy="176" r="5" fill={gold}/>
    }
    :blanket => {
      <path d="M94 162q44-8 90-1l2 66q-47 8-94 0z" fill={pink}/>
      <path d="M95 194q44 7 88 0" fill="none" stroke={teal} stroke-width="9" stroke-linecap="butt"/>
      <path d="M97 217l9-8 8 10 9-9 8 10 8-10 9 10 8-10 9 9 8-10 8 8" fill="none" stroke={gold}/>
      for x in 96..190 by 17 {
        <circle cx={x} cy="234" r="4" fill={gold} stroke-width="2"/>
      }
    }
    :saddle => {
      <path
        d="M104 146q8-4 12 7 24 7 46 0 4-11 12-7 4 18-4 32-30 12-62 0-8-14-4-32z"
        fill={leather}
      />
      <path
        d="M114 171q25 8 50 0"
        fill="none"
        stroke={straw}
        stroke-width="2"
        stroke-dasharray="3 5"
      />
    }
    :cinch => {
      <Strap d="M139 182q4 40 0 70" color={leather} width={9}/>
      <rect x="131" y="236" width="18" height="12" rx="3" fill={gold}/>
    }
    :chest_strap => {
      <Strap d="M168 174q28 34 68 28" color={leather} width={7}/>
      <circle cx="210" cy="200" r="7" fill={gold}/>
    }
    else => {}
  }
}

view Load(step: Step) {
  match step {
    :basket => {
      <path d="M102 194h74l-7 40H109z" fill={straw}/>
      <path
        d="M109 209h60M111 221h56M124 198v33M139 198v33M154 198v33"
        stroke={leather}
        stroke-width="2"
      />
      <rect x="98" y="188" width="82" height="10" rx="5" fill={straw}/>
    }
    :potatoes => {
      for (x, y) in [(121, 175), (111, 185), (131, 185)] key x {
        <ellipse cx={x} cy={y} rx="11" ry="8.5" fill="#d8a878"/>
        <path d="M{x - 4} {y - 2}h.1M{x + 4} {y}h.1" stroke-width="2"/>
      }
    }
    :melon => {
      <circle cx="159" cy="181" r="19" fill={green}/>
      <path d="M159 165v32M151 167q-8 14 0 28M167 167q8 14 0 28" fill="none" stroke="#2d6b35"/>
    }
    :pan => {
      <Strap d="M178 194l6 26" color={leather}/>
      <circle cx="188" cy="236" r="18" fill="#59606e"/>
      <circle cx="188" cy="236" r="11" fill="#7c8594" stroke="none"/>
    }
    :tent => {
      <rect x="102" y="124" width="76" height="30" rx="15" fill="#f2843a"/>
      <path d="M123 126v26M143 126v26" stroke={teal} stroke-width="6" stroke-linecap="butt"/>
      <path d="M178 139a15 15 0 1 0-15 15M170 139a7 7 0 1 0-7 7" fill="none" stroke-width="2.5"/>
    }
    :hen => {
      <path d="M146 86q-5-12 3-9 3-8 7-1 8-2 3 10z" fill={red} stroke-width="2"/>
      <path d="M162 89l10 4-10 5z" fill={gold} stroke-width="2"/>
      <path d="M114 90q10 4 14 11h13c-2-24 26-24 22-2q3 26-24 26-26 0-25-35z" fill="white"/>
      <path d="M129 109q10 12 20 1M155 91h.1" fill="none"/>
    }
    :guitar => {
      <g transform="translate(86 146) rotate(-32)">
        <path d="M-4-70h8v48h-8zM-6-84H6v15H-6z" fill={leather}/>
        <path
          d="M0-34c18 0 17 14 13 22 16 14 10 36-13 36S-29 2-13-12c-4-8-5-22 13-22z"
          fill={gold}
        />
        <circle cy="-12" r="5" fill={leather}/>
        <path d="M-7 8H7"/>
      </g>
    }
    :parasol => {
      <g transform="translate(108 166) rotate(-4)">
        <path d="M0 0v-146"/>
        <path d="M-56-104a60 60 0 0 1 112 0q-19-9-37 0-19-9-38 0-18-9-37 0z" fill={teal}/>
        <path d="M-19-104q2-26 19-38 17 12 19 38-19-9-38 0z" fill="#fff3c4"/>
      </g>
    }
    :lantern => {
      <path d="M106 166 22 136v20" fill="none" stroke={leather} stroke-width="4"/>
      <rect x="12" y="162" width="20" height="24" rx="6" fill="#ffe680"/>
      <path d="M12 163l4-8h12l4 8zM11 185h22v6H11z" fill={red}/>
      <path d="M22 172v5" stroke="#f2843a" stroke-width="5"/>
    }
    else => {}
  }
}
