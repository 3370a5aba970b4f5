// The shape of the mouth for each sound, as the frequencies of its three lowest resonances.
import ./sounds { Sound }
import ./voice { Hertz, Resonance }

pub data Shape { first: Hertz, second: Hertz, third: Hertz }

// The shape that's `part` / `whole` of the way from this one to the other.
pub fn Shape.toward(self, other: Shape, part: Int, whole: Int) -> Shape {
  require 0 <= part <= whole, whole > 0

  Shape {
    first: between(@first, other.first, part, whole),
    second: between(@second, other.second, part, whole),
    third: between(@third, other.third, part, whole),
  }
}

pub fn between(start: Int, end: Int, part: Int, whole: Int) -> Int {
  require 0 <= part <= whole, whole > 0

  start + (end - start) * part / whole
}

fn shape(first: Hertz, second: Hertz, third: Hertz) -> Shape { Shape { first, second, third } }

// These are typical of a man who speaks American English.
pub table starting_shape(sound: Sound) -> Shape {
  :iy                      => shape(290, 2200, 2960)
  :ih                      => shape(400, 1880, 2570)
  :ey                      => shape(490, 1780, 2520)
  :eh                      => shape(550, 1720, 2500)
  :ae                      => shape(680, 1680, 2430)
  :aa                      => shape(720, 1150, 2560)
  :ao                      => shape(590, 920, 2540)
  :ow                      => shape(550, 1020, 2350)
  :uh                      => shape(450, 1080, 2320)
  :uw                      => shape(340, 1150, 2220)
  :ah                      => shape(630, 1220, 2520)
  :ax or :hh or :pause     => shape(500, 1400, 2450)
  :er                      => shape(470, 1300, 1640)
  :ay                      => shape(710, 1200, 2520)
  :aw                      => shape(700, 1320, 2520)
  :oy                      => shape(540, 880, 2420)
  :w                       => shape(290, 640, 2180)
  :y                       => shape(260, 2180, 3000)
  :r                       => shape(330, 1060, 1440)
  :l                       => shape(350, 1020, 2820)
  :m or :p or :b           => shape(240, 900, 2150)
  :n or :t or :d           => shape(240, 1680, 2650)
  :ng or :k or :g          => shape(240, 2000, 2500)
  :f or :v                 => shape(280, 1080, 2150)
  :th or :dh               => shape(290, 1350, 2580)
  :s or :z                 => shape(270, 1480, 2580)
  :sh or :zh or :ch or :jh => shape(270, 1860, 2700)
}

// Some vowels drift into another as they're said.
pub table ending_shape(sound: Sound) -> Shape {
  :ey  => shape(330, 2150, 2700)
  :ow  => shape(400, 800, 2300)
  :uw  => shape(300, 880, 2200)
  :ay  => shape(400, 1980, 2560)
  :aw  => shape(430, 900, 2350)
  :oy  => shape(370, 1920, 2480)
  else => starting_shape(sound)
}

// Where two sounds meet, the mouth's shape is nearer to the firmer one's.
pub table firmness(sound: Sound) -> Int {
  :pause or :hh => 0
  else          => if sound.manner is :vowel | :approximant { 1 } else { 2 }
}

// The resonance of the space in front of the tongue or lips, and how loudly air hisses in it.
pub data Friction { resonance: Resonance, level: sounds.Percent }

// The tongue touches further forward for a k or a g next to a vowel such as iy, so their friction
// follows the second resonance.
pub table friction_of(sound: Sound, second: Hertz) -> Friction? {
  :p or :b                 | _ => friction(900, 1200, 32)
  :f or :v                 | _ => friction(2200, 3000, 16)
  :th or :dh               | _ => friction(3800, 2500, 12)
  :t or :d                 | _ => friction(3700, 900, 50)
  :s or :z                 | _ => friction(4400, 500, 26)
  :sh or :zh or :ch or :jh | _ => friction(2600, 500, 34)
  :k or :g                 | _ => friction(second + 200, 300, 40)
  _                        | _ => none
}

fn friction(center: Hertz, bandwidth: voice.Bandwidth, level: sounds.Percent) -> Friction {
  Friction { resonance: Resonance { center, bandwidth }, level }
}
