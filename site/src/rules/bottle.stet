// A size of bottle, and how fast the line runs while it's filling that size.
import fields
import ./piece { Name, RatedSpeed, TopSpeed }

pub type BottleSize = Int where 10 <= it <= 300, "Use 10 to 300 mm."
pub type Rate = Int where 1 <= it <= 1500, "Use 1 to 1500 bottles a minute."
pub type BeltSpeed = Int where 1 <= it <= 120, "Use 1 to 120 meters a minute."

// Shampoo bottles are often oval, so `width` is across the lane and `length` is along it.
pub data Bottle {
  key name: Name,
  width: BottleSize,
  length: BottleSize,
  per_minute: Rate,
  belt_speed: BeltSpeed,
}

pub Bottle is fields.Fields

pub fn Bottle.belt_mm_per_minute(self) -> Int { @belt_speed * 1000 }

// Belts that are slower than this couldn't keep up, even with the bottles touching.
pub fn Bottle.slowest_belt_speed(self) -> Int {
  claim (result - 1) * 1000 < @per_minute * @length <= result * 1000

  (@per_minute * @length).ceil_div(1000)
}

// The most bottles a minute that a machine can handle. The belts limit it, even with the bottles
// touching, and so does its nameplate.
pub fn Bottle.top_rate(self, top_speed: TopSpeed, rated_speed: RatedSpeed?) -> Int {
  claim result * 100 <= @per_minute * top_speed and result * @length <= @belt_speed * 1000
  claim if rated_speed is some(rated) { result <= rated }
  claim (result + 1) * 100 > @per_minute * top_speed
    or (result + 1) * @length > @belt_speed * 1000
    or rated_speed is some(rated) and result == rated

  unrated = min(@per_minute * top_speed / 100, @belt_mm_per_minute() / @length)
  if rated_speed is some(rated) { min(unrated, rated) } else { unrated }
}

// How many whole seconds a machine can run on this many bottles, or on room for this many.
pub fn Bottle.seconds_for(self, bottles: Int) -> Int {
  claim result * @per_minute <= bottles * 60 < (result + 1) * @per_minute

  (bottles * 60).floor_div(@per_minute)
}

// The fewest bottles that keep a machine running for this long.
pub fn Bottle.needed_for(self, seconds: Int) -> Int {
  claim (result - 1) * 60 < seconds * @per_minute <= result * 60

  (seconds * @per_minute).ceil_div(60)
}
