// The quotations, drawn as dots. There are too many for an element each, so each kind is one path.
import page
import ../desk
import ../rules/quotation { Form }
import ../sentence { Sentence }
import ./labels
import ./lens
import ./placing { Weight }

pub live all_dots = placing.placed_dots(desk.quotations, desk.method, desk.analysis.country.curve)
pub live shown_dots = placing.in_view(@all_dots, lens.shown).list()

pub view Dots() {
  <svg class="dots" viewBox="0 0 100 100" preserveAspectRatio="none" aria-hidden="true">
    for weight in Weight.all {
      for form in Form.all {
        path = placing.dot_path(
          @shown_dots.filter(it => it.form == form and it.weight == weight),
          lens.camera,
        )
        <path class="{form.name} {weight.name}" d={path}/>
        if weight == :set_aside { <path class="hole" d={path}/> }
      }
    }
  </svg>
}

// A ring round the chosen quotation, on a bar that spans its date.
pub view Chosen() {
  index = desk.chosen else return
  dot = @all_dots.first_where(it => it.index == index) else return
  date = (desk.quotations.get(index) else return).date(desk.method.late_copies)
  (x, y) = dot.position(lens.camera)
  (left, right) = (lens.shown.x(F64(date.from)), lens.shown.x(F64(date.to + 1)))

  <div
    class="chosen-date {dot.form.name}"
    style.left="{left.round_to(2)}%"
    style.top="{y.round_to(2)}%"
    style.width="{(right - left).round_to(2)}%"
  ></div>
  <div class="chosen-ring" style.left="{x.round_to(2)}%" style.top="{y.round_to(2)}%"></div>
}

// `on.press` gives the position of the quotation whose label was pressed.
pub view Labels(on.press: Int) {
  var pixels_wide = 0.0

  // The chart is only measured while it's close enough to have labels.
  task measure {
    run while lens.camera.closeness == 1.0

    loop {
      await next_draw()
      @pixels_wide = page.rect("#plot")?.width else 0.0
      await Window.wait_for(["resize"])
    }
  }

  if @pixels_wide <= 0.0 { return }
  for label in labels.labels(@shown_dots, lens.camera, @pixels_wide) {
    quotation = desk.quotations.get(label.index) else continue
    <div
      class="label {label.detail.name}"
      class.flipped={label.is_flipped}
      class.set-aside={not quotation.is_counted(desk.method.late_copies)}
      on.pointerdown={on.press(label.index)}
      style.left="{label.left().round_to(2)}%"
      style.top="{label.y.round_to(2)}%"
      style.width="{label.width.round_to(2)}%"
    >
      match label.detail {
        :word => <span lang="is" class={quotation.form.name}>{quotation.spelling}</span>
        :sentence => <Sentence quotation={quotation}/>
      }
    </div>
  }
}
