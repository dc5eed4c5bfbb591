// The quotations, drawn as dots. There are too many for an element each, so each kind is one path.
import ../desk
import ../rules/quotation { Form }
import ./lens
import ./marks { Weight }

live all_marks = marks.marks(desk.quotations, desk.method, desk.analysis.country.curve)
pub live shown_marks = marks.in_view(@all_marks, lens.shown).list()

pub view Dots() {
  <svg class="dots" viewBox="0 0 100 100" preserveAspectRatio="none" aria-hidden="true">
    for weight in Weight.all {
      for form in Form.all {
        path =
          marks.dots(@shown_marks.filter(it => it.form == form and it.weight == weight), lens.shown)
        <path class="{form.name} {weight.name}" d={path}/>
        if weight == :set_aside { <path class="hole" d={path}/> }
      }
    }
  </svg>
}
