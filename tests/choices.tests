// Each random choice about a particle has a number of its own. These tests read those numbers back
// from the particles.
import bursts { Burst, Effect, Emitter, Particle, Rate, Shape, between, exactly }
import vectors { vec2 }

// Every range here is one unit wide, or one turn, so that a value shows the number that chose it.
fn cloud(count: Int) -> Emitter<Int> {
  Emitter {
    looks: List.filled_by(1000, index => index),
    life: between(2s, 3s),
    bursts: [Burst { count }],
    shape: :rectangle(vec2(1.0, 1.0)),
    direction: between(-180.0, 180.0),
    speed: between(1.0, 2.0),
    drag: between(0.0, 1.0),
    scale: between(0.0, 1.0),
    rotation: between(0.0, 1.0),
    spin: between(0.0, 1.0),
  }
}

// Works out a particle's numbers, each from 0 to 1, from how it's born and how it is a second on.
fn numbers(born: Particle<Int>, later: Particle<Int>) -> List<(Text, F64)> {
  [
    ("life", born.life.float_seconds() - 2.0),
    ("look", F64(born.look) / 1000.0),
    ("x", born.position.x + 0.5),
    ("y", born.position.y + 0.5),
    ("direction", born.velocity.y.atan2(born.velocity.x).to_degrees() / 360.0 + 0.5),
    ("speed", born.velocity.length() - 1.0),
    ("drag", (born.velocity.length() / later.velocity.length()).ln()),
    ("scale", born.size),
    ("rotation", born.rotation),
    ("spin", later.rotation - born.rotation),
    ("random 0", born.random()),
    ("random 1", born.random(1)),
  ]
}

fn numbers_of_cloud(count: Int) -> List<List<(Text, F64)>> {
  effect = Effect.new([cloud(count)])
  (born, later) = (effect.particles_at(7, 0s), effect.particles_at(7, 1s))
  List.filled_by(count, index => numbers(born[index], later[index]))
}

test "each choice fills its range evenly, whatever any other choice was" {
  particles = numbers_of_cloud(4000)
  expect particles.all(particle => particle.all(((_, number)) => -1e-9 < number < 1.0 + 1e-9))
  for second in 0..particles[0].size {
    for first in 0..second {
      var cells = Map<(Int, Int), Int>()
      for particle in particles {
        cells.increment((quarter(particle[first].1), quarter(particle[second].1)))
      }

      pair = (particles[0][first].0, particles[0][second].0)
      expect (pair, cells.count((_, count) => 180 < count < 320)) == (pair, 16)
    }
  }
}

fn quarter(number: F64) -> Int { (4.0 * number).floor().to_int_clamped(0, 3) }

// If one of these last tests fails, the change would alter effects that people have already made.
test "each choice has the number that it always had" {
  shown = numbers_of_cloud(1)[0].map(((name, number)) => "{name} {number.to_fixed(6)}")
  expect shown == [
    "life 0.721320", "look 0.999000", "x 0.827779", "y 0.199115", "direction 0.641674",
    "speed 0.945842", "drag 0.046635", "scale 0.582919", "rotation 0.381399", "spin 0.348613",
    "random 0 0.565396", "random 1 0.759648",
  ]
}

test "each shape puts a particle where it always did" {
  shown = [:line(vec2(1.0, 2.0)), :ring(1.0), Shape.disc(1.0)].map(shape => {
    effect = Effect.new([Emitter { ..cloud(1), shape }])
    position = effect.particles_at(7, 0s)[0].position
    "{position.x.to_fixed(6)}, {position.y.to_fixed(6)}"
  })

  expect shown == ["0.827779, 1.655557", "0.469476, -0.882945", "0.209491, -0.393990"]
}

test "each rate and burst, of each emitter and child, gives the ids that it always did" {
  plain = Emitter<Int> {
    looks: [0],
    life: exactly(10s),
    rates: [Rate { count: 0 }, Rate { count: 2, until: 1s }],
    bursts: [Burst { count: 0 }, Burst { count: 1, at: 2s }],
  }

  once = Emitter { ..plain, rates: [], bursts: [Burst { count: 1, at: 3s }] }
  effect = Effect.new([plain, Emitter { ..once, on_death: [once, plain] }])
  expect effect.births(-7, 0s, 1m).map(birth => "{birth.born} {birth.id.hex(16)}") == [
    "0s 9cd3d539870f4e22",
    "500ms 27067f15ac9c21e2",
    "2s 46d5623c7b0f4941",
    "3s 7b60a4b15a224ec7",
    "13s 3e6ec3a8734e5abd",
    "13.5s e3b1dd672d53c828",
    "15s 9182445d38fedf4f",
    "16s b60bf3b29c0ea5b4",
  ]
}
