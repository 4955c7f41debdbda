// Where anyone can try two halves against each other, on the practice screen or with a class's
// sounds. Nothing here is sent to the server.
import ../../share/alphabet { Alphabet }
import ../../share/halves
import ../../share/round_terms { Form }
import ./layout { VerseField }
import ./line_up { LineUp, Outcome }
import ./verse_forms { FormPicker }

pub view Desk(edit half_line: Text, alphabet: Alphabet) {
  var answer = ""
  var verse_form = Form.strict
  live refusal = halves.why_refused(
    @half_line,
    alphabet,
    @verse_form,
    if_no_consonant: "Write a half line that has a consonant in it.",
  )

  <div class="card stack desk">
    <FormPicker chosen={edit @verse_form}/>
    <VerseField label="Half line" value={edit @half_line}/>
    <VerseField label="Answer" value={edit @answer}/>
    if @refusal is some(refusal) {
      <p class="muted">{refusal}</p>
    } else {
      <LineUp half_line={@half_line} answer={@answer} alphabet={alphabet} form={@verse_form}/>
      <Outcome half_line={@half_line} answer={@answer} alphabet={alphabet} form={@verse_form}/>
    }
  </div>
}
