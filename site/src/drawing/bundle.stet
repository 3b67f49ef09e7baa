// The picture of a quire standing on the table, which glides from one pose to the next.
import messages
import ../rules/pages { Direction, Page }
import ../rules/quire { Quire }
import ../words
import ./page_art { PageArt }
import ./pose as poses { Frame, Pose }

const glide_ms = 850.0
const stub_width = 26.0

table Say                              | text: Literal? {
  picture(first: Int, last: Int)       | `A quire of leaves {first} to {last}`
  caption(side: pages.Side, scan: Int) | `{side, select, recto {Recto} other {Verso}} · scan {scan}`
}

Say is translated

// What to draw attention to: the answer's leaves and pages, and a leaf that was picked by mistake.
pub data Marks { lit: List<Int> = [], lit_pages: List<Page> = [], wrong: Int? = none }

// `covers` is how many scans come before page 1r.
pub view Bundle(
  quire: Quire,
  direction: Direction,
  pose: Pose,
  marks: Marks = Marks {},
  covers: Int = 0,
) {
  live goal = poses.frame(quire, direction, pose)
  var moving: Frame = @goal

  // A quire that has gained or lost a sheet has nothing to glide from.
  live frame = if @moving.stances.size == @goal.stances.size { @moving } else { @goal }

  task glide {
    restart on @goal

    start = @frame
    if start != @goal and not Window.matches_media("(prefers-reduced-motion: reduce)") {
      began = await Window.next_frame()
      loop {
        time = (await Window.next_frame() - began) / glide_ms
        if time >= 1.0 { break }
        @moving = start.toward(@goal, time * time * (3.0 - 2.0 * time))
      }
    }

    @moving = @goal
  }

  <svg
    class="bundle"
    class.fanned={pose == :fanned}
    viewBox="0 0 {poses.width} {poses.height}"
    role="img"
    aria-label={say(:picture(quire.first_leaf, quire.last_leaf()))}
  >
    <g transform={@frame.enlargement()}>
      for place in @frame.back_to_front() {
        <Place quire={quire} frame={@frame} place={place} is_dim={is_dim(quire, pose, place)}/>
      }
      if @frame.reveal > 0.0 {
        for leaf in quire.leaves() {
          <Tag leaf={leaf} frame={@frame} place={quire.place_of(leaf)} marks={marks}/>
        }
      }
    </g>
    if pose is :open(turned, unturned) and @frame == @goal {
      <Caption
        page={quire.leaf_at(turned).map(pages.verso)}
        direction={direction}
        marks={marks}
        covers={covers}
      />
      <Caption
        page={quire.leaf_at(unturned).map(pages.recto)}
        direction={direction}
        marks={marks}
        covers={covers}
      />
    }
  </svg>
}

// The words above one page of an open quire. There's no page if it's open at one of its ends.
view Caption(page: Page?, direction: Direction, marks: Marks, covers: Int) {
  shown = page else return
  offset = if pages.hand(shown.side, direction) == :left { -120.0 } else { 120.0 }

  <text
    class="caption"
    class.lit={marks.lit_pages.has(shown)}
    x={poses.width / 2.0 + offset}
    y="30"
  >
    {say(:caption(shown.side, covers + shown.scan()))}
  </text>
}

fn is_dim(quire: Quire, pose: Pose, place: Int) -> Bool {
  pose is :apart(depth) and quire.depth(place) != depth
}

view Place(quire: Quire, frame: Frame, place: Int, is_dim: Bool) {
  live content = quire.content(place)
  live direction = frame.direction()
  live side: pages.Side = if frame.is_turned(place) { :verso } else { :recto }
  live page = quire.leaf_at(place).map(leaf => Page { leaf, side: @side })
  live extent = if @page is none { stub_width } else { page_art.width }

  // A stub is next to the fold, which is at the right edge of a left-hand page.
  live start = if pages.hand(@side, @direction) == :left { page_art.width - @extent } else { 0.0 }

  <g class="place sheet-{quire.depth(place)}" transform={frame.placement(place)}>
    if @content == :lost_leaf {
      <rect class="ghost-leaf" class.dim={is_dim} width={page_art.width} height={page_art.height}/>
    }
    if @page is some(page) {
      <PageArt
        page={page}
        direction={@direction}
        label={words.page_name(page)}
        is_added={@content == :added_leaf}
      />
    } else {
      <rect
        class="stub"
        class.added={@content == :stub}
        x={@start}
        width={@extent}
        height={page_art.height}
      />
    }
    <rect
      class="shade"
      x={@start}
      width={@extent}
      height={page_art.height}
      opacity={frame.shade(place)}
    />
    <rect class="veil" class.dim={is_dim} x={@start} width={@extent} height={page_art.height}/>
    <path class="edge" d="M{@start} 0h{@extent}" opacity={frame.reveal}/>
  </g>
}

view Tag(leaf: Int, frame: Frame, place: Int, marks: Marks) {
  live point = frame.tag_point(place)

  <g
    class="tag"
    class.lit={marks.lit.has(leaf)}
    class.wrong={marks.wrong == leaf}
    transform="translate({@point.x.to_fixed(1)} {@point.y.to_fixed(1)})"
    opacity={frame.reveal}
  >
    <circle r="15"/>
    <text y="5.5">"{leaf}"</text>
  </g>
}
