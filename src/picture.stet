// Draws the pool from above, with the listener at the bottom, so that the artist can check her
// pumps and see where the chimes come from. Below it, the chimes are laid out in time and pitch.
import markup
import ./contacts { Contact }
import ./current { Current, Vector, evenly_spread, place_of }
import ./meeting { Meeting }
import ./performance { Performance }
import ./plan { Bowl, Plan, Pump, Wish }
import ./timing { Seconds, sample_rate }

// The layout, in pixels.
const center = 400.0
const pool_pixels = 360.0
const timeline_left = 60.0
const timeline_width = 710.0
const timeline_bottom = 990.0
const timeline_height = 170.0

const wanted_color = "#ffd479"
const other_color = "#ff6f7d"

pub fn draw(plan: Plan, performance: Performance, seconds: Seconds) -> Html uses nothing {
  current = Current.new(plan.pool)

  // At the typical speed, a streak is a tenth of the pool's radius long.
  moment = 0.1 * current.radius / current.typical_speed()
  streaks = evenly_spread(420).map(point => streak(current, point * current.radius, moment))
  pumps = plan.pool.pumps.map(pump => arrow(pump, current.radius))
  spots = performance.log.map(contact => spot(plan, performance.bowls, contact))
  """
    <svg xmlns="http://www.w3.org/2000/svg" viewBox="0 0 800 1030" font-family="sans-serif" font-size="13">
    <rect width="800" height="1030" fill="#10202e"/>
    <circle cx="{center}" cy="{center}" r="{pool_pixels}" fill="#17608a" stroke="#d8e6ee" stroke-width="3"/>
    <g fill="none" stroke="#8fd0ec" stroke-opacity="0.45" stroke-linecap="round">{streaks}</g>
    <g fill-opacity="0.85">{spots}</g>
    <g fill="#ffffff">{pumps}</g>
    <text x="24" y="32" fill="#d8e6ee">{performance.bowls.size} bowls in a {plan.pool.diameter_m} m pool</text>
    <text x="24" y="52" fill="#d8e6ee">➤ pump</text>
    <text x="640" y="32" fill="{wanted_color}">● wanted interval</text>
    <text x="640" y="52" fill="{other_color}">● any other</text>
    <text x="{center}" y="784" fill="#d8e6ee" text-anchor="middle">listener</text>
    {timeline(plan, performance, seconds)}
    </svg>

    """
}

fn number(value: F64) -> Text { value.to_fixed(1) }

fn pixel(position: Vector, pool_radius: F64) -> (Text, Text) {
  offset = position * (pool_pixels / pool_radius)
  (number(center + offset.x), number(center - offset.y))
}

// Follows the water from a point for some seconds, so a faster current leaves a longer streak.
fn streak(current: Current, start: Vector, seconds: F64) -> Html {
  steps = 12
  var position = start, points = List<Text>()
  for _ in 0..=steps {
    if position.length() >= current.radius { break }
    (x, y) = pixel(position, current.radius)
    points.push("{x},{y}")
    position += current.velocity_at(position) * (seconds / F64(steps))
  }

  "<polyline points='{points.join(" ")}'/>"
}

fn arrow(pump: Pump, pool_radius: F64) -> Html {
  (x, y) = pixel(place_of(pump), pool_radius)
  transform = "translate({x} {y}) rotate({number(-pump.heading_degrees)})"
  "<path d='M18 0L-12 11L-5 0L-12 -11Z' transform='{transform}'/>"
}

fn color_of(met: Meeting, wish: Wish) -> Str {
  if wish.wants(met.interval()) { wanted_color } else { other_color }
}

// A harder knock gets a larger spot.
fn spot(plan: Plan, bowls: [Bowl], contact: Contact) -> Html {
  place = Vector { x: F64(contact.x_mm), y: F64(contact.y_mm) } / 1000.0
  (x, y) = pixel(place, plan.pool.radius())
  size = number(F64(contact.speed_um_s).sqrt() / 45.0)
  color = color_of(Meeting.of(contact, bowls), plan.wish)
  "<circle cx='{x}' cy='{y}' r='{size}' fill='{color}'/>"
}

// Each chime is a stroke between its two pitches, on a grid of whole octaves.
fn timeline(plan: Plan, performance: Performance, seconds: Seconds) -> Html {
  Performance { bowls, log } = performance
  cents = bowls.map(bowl => Int(bowl.pitch.cents))
  lowest = (cents.min() else panic("a performance has bowls")) / 1200 * 1200
  highest = ((cents.max() else panic("a performance has bowls")) + 1).round_up(1200)

  var parts = List<Html>()
  for octave in lowest..=highest by 1200 {
    y = height_of(octave, lowest, highest)
    parts.push("<path d='M{timeline_left} {y}h{timeline_width}' stroke='#35506a'/>")
    parts.push("<text x='24' y='{y}' dy='4' fill='#d8e6ee'>C{octave / 1200 - 1}</text>")
  }

  for contact in log {
    x = number(timeline_left + timeline_width * F64(contact.sample) / F64(seconds * sample_rate))
    met = Meeting.of(contact, bowls)
    first = height_of(met.first.pitch.cents, lowest, highest)
    second = height_of(met.second.pitch.cents, lowest, highest)
    color = color_of(met, plan.wish)
    parts.push("<path d='M{x} {first}V{second}' stroke='{color}' stroke-opacity='0.4'/>")
    parts.push("<path d='M{x} {first}h0M{x} {second}h0' stroke='{color}' stroke-width='4'/>")
  }

  """
    <g stroke-linecap="round">{parts}</g>
    <text x="{timeline_left}" y="1012" fill="#d8e6ee">0 s</text>
    <text x="{timeline_left + timeline_width}" y="1012" fill="#d8e6ee" text-anchor="end">{seconds} s</text>
    """
}

fn height_of(cents: Int, lowest: Int, highest: Int) -> Text {
  number(timeline_bottom - timeline_height * F64(cents - lowest) / F64(highest - lowest))
}
