// Prints an SVG picture of some sightings, outlined at three settings.
import concave
import random

data Sighting { x: Int, y: Int }

const panel_size = 400

fn Sighting.is_within(self, radius: Int, x: Int, y: Int) -> Bool {
  (@x - x).pow(2) + (@y - y).pow(2) <= radius.pow(2)
}

// The birds keep to an island with a deep bay and a small cove.
fn island_sightings() -> List<Sighting> {
  var rng = random.new(7)
  anywhere =
    List.filled_by(2000, _ => Sighting { x: rng.below(panel_size), y: rng.below(panel_size) })
  anywhere.filter(bird => {
    is_water = bird.is_within(105, 280, 180) or bird.is_within(55, 70, 310)
    bird.is_within(170, 200, 200) and not is_water
  })
}

fn print_panel(sightings: [Sighting], max_edge: Int) {
  found = concave.outline(sightings, max_edge, bird => (bird.x, bird.y))

  corners = found.boundary.map(bird => "{bird.x},{bird.y}").join(" ")
  Console.print("<polygon points='{corners}' fill='#d9ecd0' stroke='#3d7a37'/>")
  for edge in found.stuck {
    Console.print("<path d='M{edge.from.x},{edge.from.y} L{edge.to.x},{edge.to.y}' stroke='red'/>")
  }

  for bird in sightings {
    Console.print("<circle cx='{bird.x}' cy='{bird.y}' r='1.2'/>")
  }

  caption = "max_edge {max_edge}: {found.digs.size} digs, {found.stuck.size} stuck"
  Console.print("<text x='30' y='392' font-family='sans-serif' font-size='14'>{caption}</text>")
}

fn main() {
  sightings = island_sightings()
  settings = [400, 60, 20]
  size = "width='{settings.size * panel_size}' height='{panel_size}'"
  Console.print("<svg xmlns='http://www.w3.org/2000/svg' {size}><rect {size} fill='white'/>")
  for panel, max_edge in settings {
    Console.print("<g transform='translate({panel * panel_size},0)'>")
    print_panel(sightings, max_edge)
    Console.print("</g>")
  }

  Console.print("</svg>")
}
