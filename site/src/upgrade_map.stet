// Draws the releases as boxes and the upgrades as arrows, which are red along each warning's path.
import extra/zoomable { Zoomable }
import ../../src/board { Warning }
import ../../src/releases { Release }
import ./map_layout { box_height, box_width, Spot }

// What a release's box says under its name, in one line or two, and the class that colors it.
pub data Label { release_id: Text, caption: Text, aside: Text? = none, tone: Literal }

// The map shrinks to fit, as far as `least_percent` of its size, and then scrolls sideways.
pub view UpgradeMap(
  all: List<Release>,
  labels: List<Label>,
  warnings: List<Warning>,
  least_percent: Int = 0,
) {
  live upgrades = all.flat_map(from => from.upgrades_to.map(to => (from.id, to)))
  live spots = map_layout.place(all.map(it => it.id), @upgrades)
  live size = map_layout.size(@spots.values())

  <div class="upgrade-map">
    <Zoomable label="Upgrade map" style.min-width="{@size.0 * least_percent / 100}px">
      <svg viewBox="0 0 {@size.0} {@size.1}" style.max-height="{@size.1}px">
        <defs><ArrowHead id="arrow-head"/><ArrowHead id="warned-arrow-head"/></defs>
        for from in all {
          for to in all if from.upgrades_to.has(to.id) {
            <path
              class="arrow"
              class.is-warned={warnings.any(it => has_step(it, from.details.name, to.details.name))}
              d={map_layout.arrow(@spots[from.id], @spots[to.id])}
              role="img"
              aria-label="{from.details.name} upgrades to {to.details.name}"
            />
          }
        }
        for release in all {
          label = labels.first_where(it => it.release_id == release.id) else continue
          <ReleaseBox name={release.details.name} label={label} spot={@spots[release.id]}/>
        }
      </svg>
    </Zoomable>
  </div>
}

fn has_step(warning: Warning, from: Str, to: Str) -> Bool {
  at = warning.stops.find_where(stop => stop == from) else return false
  warning.stops.get(at + 1) == to
}

view ArrowHead(id: HtmlName) {
  <marker
    id={id}
    markerUnits="userSpaceOnUse"
    markerWidth="9"
    markerHeight="10"
    refX="8"
    refY="5"
    orient="auto"
  >
    <path d="M0,0 L9,5 L0,10 Z"/>
  </marker>
}

view ReleaseBox(name: Str, label: Label, spot: Spot) {
  (name_y, caption_y) = if label.aside is none { (21, 37) } else { (16, 29) }

  <g class="box {label.tone}" transform="translate({spot.left()} {spot.top()})">
    <rect width="{box_width}" height="{box_height}" rx="8"/>
    // SVG doesn't wrap or clip text, so a long name is squeezed into the box.
    squeezed = if name.char_count() > 16 { some(box_width - 12) } else { none }
    <text
      class="name"
      x="{box_width / 2}"
      y="{name_y}"
      textLength={squeezed}
      lengthAdjust="spacingAndGlyphs"
    >
      {name}
    </text>
    <text class="caption" x="{box_width / 2}" y="{caption_y}">{label.caption}</text>
    if label.aside is some(aside) {
      <text class="caption" x="{box_width / 2}" y="42">{aside}</text>
    }
  </g>
}
