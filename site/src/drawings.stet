// Tops and planks, drawn to scale. Each size goes to drawings.css in sixteenths of an inch.
import ../../share/lumber { Plank, Top, Wood }
import ../../share/matching

table color(wood: Wood) -> Literal {
  :walnut      => "#6b4a35"
  :cherry      => "#b0603c"
  :white_oak   => "#bf9f6e"
  :red_oak     => "#c9946b"
  :hard_maple  => "#e8d0a2"
  :brown_maple => "#cfab80"
  :hickory     => "#c59a62"
  :ash         => "#dcc59a"
  :elm         => "#ad7f52"
  :sycamore    => "#dbb48c"
  :poplar      => "#cdc391"
  :pine        => "#e6c283"
}

// How much of each plank's width ends up in the top. What's to spare comes off the last.
fn widths_in_top(top: Top, set: [Plank]) -> List<Int> {
  var widths = List<Int>(), needed: Int = top.size.width.sixteenths
  for plank in set {
    width = min(matching.trimmed_width(top, plank.size), needed)
    widths.push(width)
    needed -= width
  }

  widths
}

// The finished top, glued up from this set. With no planks, it's only an outline.
pub view TopDrawing(top: Top, set: List<Plank>) {
  <div class="bench" aria-hidden="true" style.--wood={color(top.wood)}>
    <div
      class="top"
      class.wanted={set.is_empty()}
      style.--length="{top.size.length.sixteenths}"
      style.--width="{top.size.width.sixteenths}"
    >
      for i, width in widths_in_top(top, set) key i {
        <div class="grain" style.flex-grow="{width}" style.--number="{i}"></div>
      }
    </div>
  </div>
}

// A set's planks as they were sawn, with the part of each that goes into the top.
pub view SetDrawing(top: Top, set: List<Plank>) {
  live widths = widths_in_top(top, set)

  <figure>
    <div
      class="planks"
      role="img"
      aria-label="The set's planks, with what's cut away"
      style.--wood={color(top.wood)}
      style.--longest="{set.map(plank => plank.size.length.sixteenths).max() else 0}"
      style.--across="{set.sum(plank => Int(plank.size.width.sixteenths))}"
    >
      for i, plank in set {
        <PlankDrawing top={top} plank={plank} width_in_top={@widths[i]}/>
      }
    </div>
    <figcaption>
      <small class="muted">
        "To scale. The striped wood is cut away, and so is any extra thickness."
      </small>
    </figcaption>
  </figure>
}

view PlankDrawing(top: Top, plank: Plank, width_in_top: Int) {
  <div
    class="sawn"
    style.--length="{plank.size.length.sixteenths}"
    style.--width="{plank.size.width.sixteenths}"
    style.--number="{plank.number}"
  >
    <div
      class="grain kept"
      style.--length="{top.size.length.sixteenths}"
      style.--width="{width_in_top}"
      style.--trim="{top.trim.sixteenths}"
    >
      <span>"No. {plank.number}"</span>
    </div>
  </div>
}
