// Where each leaf is, as a quire stands on the table and is opened in different ways.
//
// The viewer looks down at it from the front, with the fold at the back. An angle of 0 points at
// the viewer. Leaves that have been turned have negative angles, and show their versos.
import ../rules/pages { Direction, Page }
import ../rules/quire { Quire }
import ./page_art

pub const width = 560.0
pub const height = 440.0

// How much a length that points at the viewer is shortened on the screen.
const tilt = 0.42

// `apart` pulls the sheets out of each other, and leaves most room for the one at that depth.
// `open` shows the pages at two places, and anything between those stands up in the middle.
pub type Pose = shut | fanned | apart(depth: Int) | open(turned: Int, unturned: Int)

pub data Point { x: F64, y: F64 }

// `top` is how far down the picture the leaf's fold begins.
pub data Stance { degrees: F64, top: F64 }

// `mirror` is 1 for a book that's read from left to right, and -1 for the other kind. `reveal` goes
// from 0 to 1 as the leaves' numbers and the sheets' colors appear.
pub data Frame { stances: List<Stance>, shift: F64, zoom: F64, mirror: F64, reveal: F64 }

// The quire lying open at this page, with the page that faces it today.
pub fn open_at(quire: Quire, page: Page) -> Pose {
  turned = if page.side == :verso { page.leaf } else { page.leaf - 1 }
  :open(
    if quire.has_leaf(turned) { quire.place_of(turned) } else { -1 },
    if quire.has_leaf(turned + 1) { quire.place_of(turned + 1) } else { quire.place_count() },
  )
}

// The quire lying open at this page, and at the nearest leaf that it was bound with and still has.
// A leaf that was lost or added between the two stands up in the middle.
pub fn open_as_bound(quire: Quire, page: Page) -> Pose {
  own = quire.place_of(page.leaf)
  originals = List
    .filled_by(quire.place_count(), place => place)
    .filter(place => quire.content(place) == :original_leaf)
  match page.side {
    :verso => :open(own, originals.first_where(place => place > own) else quire.place_count())
    :recto => :open(originals.last_where(place => place < own) else -1, own)
  }
}

pub fn frame(quire: Quire, direction: Direction, pose: Pose) -> Frame {
  Frame {
    stances: List.filled_by(quire.place_count(), place => stance(quire, pose, place)),
    shift: if pose == :shut { -page_art.width / 2.0 } else { 0.0 },
    zoom: match pose {
      :shut => 1.28
      :open(_, _) => 1.14
      else => 1.0
    },
    mirror: if direction == :left_to_right { 1.0 } else { -1.0 },
    reveal: if pose is :fanned | :apart(_) { 1.0 } else { 0.0 },
  }
}

fn stance(quire: Quire, pose: Pose, place: Int) -> Stance {
  depth = quire.depth(place)
  sheets = F64(quire.sheets.size)
  sign = if quire.half(place) == :first { -1.0 } else { 1.0 }
  match pose {
    :shut => Stance { degrees: 66.0 + 36.0 * F64(place) / F64(quire.place_count()), top: 62.0 }
    :fanned => Stance {
      degrees: sign * fan_angle((F64(depth) + 0.35) / sheets),
      top: 20.0 + 42.0 * F64(depth) / sheets,
    }
    :apart(chosen) => Stance {
      degrees: sign * 77.0,
      top: 14.0
        + F64(depth) * min(44.0, 230.0 / sheets)
        + (if depth > chosen { 110.0 } else { 0.0 }),
    }
    :open(turned, unturned) => Stance { degrees: open_angle(turned, unturned, place), top: 72.0 }
  }
}

// `inward` goes from 0 at the outside of the quire to 1 at its middle. The outer sheets are spread
// wider, since their tips are foreshortened and their tags would touch.
fn fan_angle(inward: F64) -> F64 { 89.0 - 76.0 * inward * (1.5 - 0.5 * inward) }

// The hindmost leaves of a thick quire lie together, or they'd rise into the captions.
fn open_angle(turned: Int, unturned: Int, place: Int) -> F64 {
  if place <= turned { return -75.0 - 2.2 * F64(min(turned - place, 11)) }
  if place >= unturned { return 75.0 + 2.2 * F64(min(place - unturned, 11)) }
  8.0 + 28.0 * F64(place - turned) / F64(unturned - turned)
}

// The frame that's this part of the way to another of the same quire.
pub fn Frame.toward(self, goal: Frame, part: F64) -> Frame {
  Frame {
    stances: List.filled_by(@stances.size, i => Stance {
      degrees: mix(@stances[i].degrees, goal.stances[i].degrees, part),
      top: mix(@stances[i].top, goal.stances[i].top, part),
    }),
    shift: mix(@shift, goal.shift, part),
    zoom: mix(@zoom, goal.zoom, part),
    mirror: mix(@mirror, goal.mirror, part),
    reveal: mix(@reveal, goal.reveal, part),
  }
}

fn mix(from: F64, to: F64, part: F64) -> F64 { from + (to - from) * part }

pub fn Frame.direction(self) -> Direction {
  if @mirror < 0.0 { :right_to_left } else { :left_to_right }
}

pub fn Frame.is_turned(self, place: Int) -> Bool { @stances[place].degrees < 0.0 }

// The SVG transform that enlarges the whole picture about its middle.
pub fn Frame.enlargement(self) -> Text {
  (x, y) = (width / 2.0 * (1.0 - @zoom), height / 2.0 * (1.0 - @zoom))
  "translate({x.to_fixed(1)} {y.to_fixed(1)}) scale({@zoom.to_fixed(3)})"
}

// A point on a leaf's top edge, at this distance from the fold.
pub fn Frame.along(self, place: Int, distance: F64) -> Point {
  radians = @stances[place].degrees.to_radians()
  Point {
    x: width / 2.0 + @mirror * (@shift + distance * radians.sin()),
    y: @stances[place].top + distance * radians.cos() * tilt,
  }
}

// Where a leaf's number floats, just beyond its tip.
pub fn Frame.tag_point(self, place: Int) -> Point { @along(place, page_art.width + 20.0) }

// The SVG transform that stands a flat page in this place. It never mirrors the writing.
pub fn Frame.placement(self, place: Int) -> Text {
  (fold, tip) = (@along(place, 0.0), @along(place, page_art.width))
  (left, right) = if fold.x <= tip.x { (fold, tip) } else { (tip, fold) }
  across = ((right.x - left.x) / page_art.width).to_fixed(3)
  down = ((right.y - left.y) / page_art.width).to_fixed(3)
  "matrix({across} {down} 0 1 {left.x.to_fixed(1)} {left.y.to_fixed(1)})"
}

// A leaf gets less light as it swings toward the viewer.
pub fn Frame.shade(self, place: Int) -> F64 {
  0.4 * (1.0 - @stances[place].degrees.to_radians().sin().abs())
}

// On each side, the leaves nearest to where the book is open are in front.
pub fn Frame.back_to_front(self) -> List<Int> {
  places = List.filled_by(@stances.size, place => place)
  places.filter(place => @is_turned(place))
    + places.filter(place => not @is_turned(place)).reversed()
}
