// Choosing Strict, Croes or Traws, and saying what each means.
import ../../share/echo
import ../../share/round_terms { Form }
import ../../src/rounds { RoundCard }

pub table explain(form: Form) -> Str {
  :strict => "An answer has the half line's consonants, in the same order, and no others."
  :croes  => "An answer has the half line's consonants in order, but those after either half's last vowel are free. Consonants in one group match, and silent ones are left out."
  :traws  => "An answer may open with any consonants, and then has the half line's in order, but those after either half's last vowel are free. Consonants in one group match, and silent ones are left out."
}

pub view FormPicker(edit chosen: Form) {
  <div class="form-picker">
    <label>
      "Form"
      <select value={edit @chosen}>
        for choice in Form.all { <option value={choice.name}>{choice.label}</option> }
      </select>
    </label>
    <small class="muted">{explain(@chosen)}</small>
  </div>
}

pub view FormTag(form: Form) { <span class="form-tag">{form.label}</span> }

// Only in a Traws round can the answers differ in this.
pub view PassesAs(card: RoundCard, answer: Str) {
  if card.form is :traws {
    <FormTag form={echo.align(card.half_line, answer, card.alphabet, card.form).passes_as()}/>
  }
}
