// Draws a tiled floor with a round pond in perspective, and prints it as an SVG file. Every
// construction is exact, and numbers are only rounded as they're written out.

import markup
import projective { Conic, Line, Perspective, Point, cross_ratio, join, meet }

const tiles = 8
const tile_size = 2
const floor_size = tiles * tile_size

const ink = "#2b3a4a"
const red = "#c2452d"

fn main() {
  // All that we choose is where the floor's four corners appear.
  floor = square(0, 0, floor_size)
  corners = [Point.at(420, 570), Point.at(780, 288), Point.at(465, 218), Point.at(132, 288)]
  camera = Perspective.between(floor, corners)

  // The floor's edges are parallel, so they meet at infinity, which the camera sees as the horizon.
  right = camera.map_point(meet(join(floor[0], floor[1]), join(floor[3], floor[2])))
  left = camera.map_point(meet(join(floor[0], floor[3]), join(floor[1], floor[2])))
  horizon = join(left, right)

  rim = [Point.at(14, 9), Point.at(9, 14), Point.at(4, 9), Point.at(9, 4), Point.at(13, 12)]
  pond = camera.map_conic(Conic.through(rim))
  lamp = camera.map_point(Point.at(2, 8))

  var shapes = [sky(horizon)] + checkerboard(camera)
  for (corner, vanishing) in [(1, right), (2, right), (2, left), (3, left)] {
    shapes.push(segment(corners[corner], vanishing, "#9aa7b4"))
  }

  shapes.push(polygon(outline(pond, camera.map_point(rim[0])), "#5aa9d6"))
  for point in rim { shapes.push(dot(camera.map_point(point), ink)) }
  for tangent in pond.tangents_from(lamp) {
    touching = pond.crossings(tangent)[0]
    shapes += [segment(lamp, touching, red), dot(touching, red)]
  }

  shapes += [dot(lamp, red), dot(left, ink), dot(right, ink)]
  shapes += [label(left, "start"), label(right, "end")]

  steps = [Point.at(0, 0), Point.at(2, 0), Point.at(4, 0), Point.at(6, 0)]
  seen = steps.map(step => camera.map_point(step))
  seen_ratio = cross_ratio([seen[0], seen[1], seen[2], seen[3]])
  ratios = "{cross_ratio(steps)} on the floor, and {seen_ratio} in the picture"
  caption = "Four evenly spaced corners have the cross-ratio {ratios}."
  svg: Html = """
    <svg xmlns="http://www.w3.org/2000/svg" viewBox="-120 0 1200 640" font-family="sans-serif">
    <rect x="-120" width="1200" height="640" fill="#faf7f0"/>
    {shapes}
    <text x="480" y="615" text-anchor="middle" fill="{ink}">{caption}</text>
    </svg>
    """
  Console.print(svg.text())
}

fn square(x: Int, y: Int, size: Int) -> [Point; 4] {
  [Point.at(x, y), Point.at(x + size, y), Point.at(x + size, y + size), Point.at(x, y + size)]
}

fn checkerboard(camera: Perspective) -> List<Html> {
  var shapes = List<Html>()
  for row in 0..tiles {
    for column in 0..tiles {
      tile = square(column * tile_size, row * tile_size, tile_size)
      color = if (row + column) % 2 == 0 { "#d9c7a3" } else { "#f0e6cf" }
      shapes.push(polygon(tile.map(corner => camera.map_point(corner)), color))
    }
  }

  shapes
}

// Turns a line around one point of an ellipse, and collects the other points where it crosses.
fn outline(ellipse: Conic, pivot: Point) -> List<Point> {
  var points = List<Point>()
  for step in -60..60 {
    chord = join(pivot, Point.new(3 * step, 60 - step.abs(), 0))
    points.push(ellipse.crossings(chord).first_where(point => point != pivot) else pivot)
  }

  points
}

fn sky(horizon: Line) -> Html {
  edges = [meet(horizon, Line.new(1, 0, -1080)), meet(horizon, Line.new(1, 0, 120))]
  polygon([Point.at(-120, 0), Point.at(1080, 0), edges[0], edges[1]], "#dcecf5")
}

fn pixels(point: Point) -> (Text, Text) {
  (x, y) = point.to_floats() else panic("the picture has no points at infinity")
  (x.to_fixed(1), y.to_fixed(1))
}

fn polygon(points: [Point], color: Str) -> Html {
  pairs = points.map(point => pixels(point)).map(((x, y)) => "{x},{y}")
  "<polygon points='{pairs.join(" ")}' fill='{color}'/>\n"
}

fn segment(from: Point, to: Point, color: Str) -> Html {
  ((x1, y1), (x2, y2)) = (pixels(from), pixels(to))
  "<line x1='{x1}' y1='{y1}' x2='{x2}' y2='{y2}' stroke='{color}' stroke-width='1.5'/>\n"
}

fn dot(point: Point, color: Str) -> Html {
  (x, y) = pixels(point)
  "<circle cx='{x}' cy='{y}' r='4' fill='{color}'/>\n"
}

fn label(point: Point, anchor: Str) -> Html {
  coordinates = "{point}"
  (x, y) = pixels(point)
  "<text x='{x}' y='{y}' dy='-14' text-anchor='{anchor}' fill='{ink}'>{coordinates}</text>\n"
}
