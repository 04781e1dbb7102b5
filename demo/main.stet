// Prints one moment of the effect in show.stet, as an SVG picture.
import bursts { Effect, Particle }
import markup
import ./show { Look, height, width }

const seed = 7

type Request { time: Duration, budget: Size? }

fn parse_request(args: [Text]) -> Request? {
  if args.size > 2 { return none }

  seconds = try (try args.first()).to_float()
  time = try Duration.from_float_seconds(seconds)
  budget = args.get(1) else return Request { time, budget: none }
  Request { time, budget: try Size.of(try budget.to_int()) }
}

fn draw(particle: Particle<Look>) -> Html {
  Particle { look, position, size, opacity, .. } = particle
  (x, y) = (position.x, position.y)
  match look.form {
    :streak => {
      tail = position - particle.velocity.scale(0.06)
      """
        <line x1="{x}" y1="{y}" x2="{tail.x}" y2="{tail.y}" opacity="{opacity}"
          stroke="{look.color}" stroke-width="{size}" stroke-linecap="round"/>
        """
    }
    :puff => {
      """
        <circle cx="{x}" cy="{y}" r="{size / 2.0}" fill="{look.color}" opacity="{opacity}"/>
        """
    }
    :paper => {
      // Each piece tumbles at a rate of its own, which makes it look narrower and wider.
      tumble = (particle.age.float_seconds() * (4.0 + 8.0 * particle.random())).cos().abs()
      """
        <rect x="{-size / 2.0}" y="{-size / 2.0}" width="{size}" height="{size}"
          fill="{look.color}" opacity="{opacity}"
          transform="translate({x} {y}) rotate({particle.rotation}) scale(1 {0.7 * tumble})"/>
        """
    }
  }
}

fn picture(request: Request) -> Html {
  effect = Effect.new(show.emitters())
  shapes = effect.particles_at(seed, request.time, request.budget).map(draw)
  """
    <svg xmlns="http://www.w3.org/2000/svg" width="{width}" height="{height}">
    <rect width="100%" height="100%" fill="#0b1026"/>{shapes}</svg>
    """
}

fn main() -> u8 {
  request = parse_request(Env.args().map(arg => arg.text())) else {
    Log.line("usage: demo SECONDS [BUDGET]")
    return 2
  }

  Console.print(picture(request).text())
  0
}
