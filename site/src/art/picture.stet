// A small picture for each step.
import icons { Icon }
import ../step { Step }
import ./gear
import ./goat { Goat }
import ./llama { Llama }

// A square in the llama's own space.
data Crop { x: Int, y: Int, side: Int }

type Source =
  | icon(icons.Drawing, Literal)
  | alone(Crop)
  | worn(Crop)  // A strap can't be recognized unless it's on her.
  | goat

fn around(x: Int, y: Int, side: Int) -> Crop { Crop { x: x - side / 2, y: y - side / 2, side } }

table source(step: Step) -> Source {
  :brush_neck  => :icon(icons.paintbrush, gear.gold)
  :brush_back  => :icon(icons.brush_cleaning, gear.straw)
  :comb_tail   => :icon(icons.paintbrush_vertical, "#f5a3c3")
  :pick_burrs  => :icon(icons.shrub, "#a9cf7c")
  :trim_toes   => :icon(icons.scissors, gear.red)
  :wash_face   => :icon(icons.droplets, "#8fd0f2")
  :fly_spray   => :icon(icons.spray_can, "#7fd3c9")
  :whistle     => :icon(icons.music_2, gear.pink)
  :sneeze      => :icon(icons.wind, "none")
  :map         => :icon(icons.map, "#c9e3a3")
  :photo       => :icon(icons.camera, "#b9c0cf")
  :pat_dog     => :icon(icons.paw_print, "#d8a878")
  :watch       => :icon(icons.watch, "#ffe680")
  :coffee      => :icon(icons.coffee, "#f2a06b")
  :goat        => :goat
  :halter      => :worn(around(233, 74, 92))
  :lead        => :alone(around(268, 152, 108))
  :bell        => :alone(around(219, 160, 66))
  :tassels     => :worn(around(220, 48, 100))
  :hat         => :alone(around(219, 38, 70))
  :sunglasses  => :worn(around(233, 74, 92))
  :scarf       => :alone(around(214, 133, 74))
  :socks       => :worn(around(103, 282, 72))
  :bow         => :alone(around(58, 173, 58))
  :blanket     => :alone(around(139, 198, 110))
  :saddle      => :alone(around(139, 166, 92))
  :cinch       => :worn(around(139, 218, 104))
  :chest_strap => :worn(around(202, 196, 96))
  :basket      => :alone(around(139, 211, 94))
  :potatoes    => :alone(around(121, 180, 56))
  :melon       => :alone(around(159, 181, 52))
  :pan         => :alone(around(187, 223, 76))
  :tent        => :alone(around(140, 139, 88))
  :hen         => :alone(around(142, 99, 70))
  :guitar      => :alone(around(72, 120, 116))
  :parasol     => :alone(around(100, 76, 126))
  :lantern     => :alone(around(26, 166, 66))
  :apple       => :icon(icons.apple, "#ee5a48")
  :carrot      => :icon(icons.carrot, "#f2843a")
  :clover      => :icon(icons.clover, "#7cc464")
}

// It's centered on the origin of whatever SVG it's put in.
pub view Picture(step: Step, size: Int) {
  corner = -size / 2

  match source(step) {
    :icon(drawing, color) => {
      <svg x={corner} y={corner} width={size} height={size} viewBox="-2 -2 28 28">
        <Icon name={drawing} class="icon" style.fill={color}/>
      </svg>
    }
    :alone(crop) => {
      <Cropped crop={crop} size={size}>
        <gear.Layer steps={[step]} wearing={[step]} stuck={[]}/>
      </Cropped>
    }
    :worn(crop) => {
      <circle r={size / 2} fill="#c4e6ec"/>
      <g style.clip-path="circle({size / 2}px at 0 0) view-box">
        <Cropped crop={crop} size={size}><Llama coat={:cream} wearing={[step]}/></Cropped>
      </g>
    }
    :goat => <Cropped crop={around(56, 50, 112)} size={size}><Goat/></Cropped>
  }
}

view Cropped(crop: Crop, size: Int, children: view()) {
  <svg
    class="inked"
    x={-size / 2}
    y={-size / 2}
    width={size}
    height={size}
    viewBox="{crop.x} {crop.y} {crop.side} {crop.side}"
  >
    children()
  </svg>
}
