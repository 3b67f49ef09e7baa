// One page of a manuscript, drawn flat from the origin.
import ../rules/pages { Direction, Page }
import ./script

pub const width = 210.0
pub const height = 270.0

// The gradients that every page uses. This is drawn once.
pub view Paints() {
  <svg class="paints" aria-hidden="true">
    <defs>
      <linearGradient id="gutter-left">
        <stop offset="0" stop-color="#3d2408" stop-opacity="0.5"/>
        <stop offset="0.05" stop-color="#6b4413" stop-opacity="0.2"/>
        <stop offset="0.22" stop-color="#6b4413" stop-opacity="0"/>
        <stop offset="0.9" stop-color="#a8772e" stop-opacity="0"/>
        <stop offset="1" stop-color="#a8772e" stop-opacity="0.2"/>
      </linearGradient>
      <linearGradient id="gutter-right" x1="1" x2="0">
        <stop offset="0" stop-color="#3d2408" stop-opacity="0.5"/>
        <stop offset="0.05" stop-color="#6b4413" stop-opacity="0.2"/>
        <stop offset="0.22" stop-color="#6b4413" stop-opacity="0"/>
        <stop offset="0.9" stop-color="#a8772e" stop-opacity="0"/>
        <stop offset="1" stop-color="#a8772e" stop-opacity="0.2"/>
      </linearGradient>
    </defs>
  </svg>
}

// The label goes in the top corner that's away from the fold.
pub view PageArt(page: Page, direction: Direction, label: Str, is_added: Bool = false) {
  live is_on_right = pages.hand(page.side, direction) == :right
  live has_headpiece = page.scan() % 4 == 1
  live rubric = 131 + 18 * (page.scan() % 3)
  live baselines = List
    .filled_by(10, row => 77 + 18 * row)
    .filter(y => y != @rubric and not (@has_headpiece and y < 113))

  <g class="page" class.added={is_added}>
    <rect class="paper" width={width} height={height}/>
    <path class="ruling" d="M23 58h164v192h-164zM26 61h158v186h-158z"/>
    if @has_headpiece { <Headpiece/> }
    <path class="ink" d={script.lines(direction, @baselines, page.scan())}/>
    <path class="ink red" d={script.lines(direction, [@rubric], -page.scan())}/>
    <rect
      width={width}
      height={height}
      fill={if @is_on_right { "url(#gutter-left)" } else { "url(#gutter-right)" }}
    />
    <text class="folio" x={if @is_on_right { width - 42.0 } else { 42.0 }} y="33">
      {label}
    </text>
  </g>
}

// A band of lapis with eight-pointed stars in gold.
view Headpiece() {
  <rect class="lapis" x="30" y="65" width="150" height="32"/>
  for star in 0..5 {
    <g transform="translate({47 + 29 * star} 81)">
      <path class="gold" d="M-8.5-8.5h17v17h-17zM0-12L12 0L0 12L-12 0z"/>
      <circle class={if star % 2 == 0 { "vermilion" } else { "lapis" }} r="4"/>
    </g>
  }
}
