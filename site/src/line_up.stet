// Draws a half line above its answer, with each consonant over the one that should echo it.
import icons { Icon }
import ../../share/alphabet { Alphabet }
import ../../share/echo { Alignment, Mismatch }
import ../../share/halves { Half }
import ../../share/round_terms { Form }
import ../../share/sounds
import ../../src/rounds { RoundCard }

// Why a consonant needs no echo.
table Freedom | label: Str {
  silent      | "silent"
  passed_over | "passed over"
  ending      | "free in the ending"
}

// A sound that has no column of its own: a vowel, a gap, or a consonant that's free.
data Piece { shown: Text, freedom: Freedom? }

// A consonant that has a column, with the pieces that follow it.
data Beat { consonant: Text, tail: List<Piece> = [] }

// `opening` is whatever comes before the first column.
data Row { opening: List<Piece> = [], beats: List<Beat> = [] }

fn Row.new(typed: Str, alphabet: Alphabet, form: Form, aligned: Alignment, start: Size) -> Row {
  // Even in an ending, a consonant has a column if it matched, or is the first that didn't.
  compared = Int(start) + aligned.matched + Int(aligned.mismatch is not none)
  free_from = max(compared, Half(typed, alphabet, form).ending_at)
  var row = Row {}, heard = 0
  for sound in sounds.read(typed, alphabet) {
    if sound.kind is not :consonant {
      row.add(sound.shown, none)
    } else if halves.is_silent(sound.name, alphabet, form) {
      row.add(sound.shown, :silent)
    } else {
      if heard < start {
        row.add(sound.shown, :passed_over)
      } else if heard >= free_from {
        row.add(sound.shown, :ending)
      } else {
        row.beats.push(Beat { consonant: sound.shown })
      }

      heard += 1
    }
  }

  row
}

fn Row.add(edit self, shown: Str, freedom: Freedom?) {
  edit pieces = if @beats.is_empty() { @opening } else { @beats[@beats.size - 1].tail }
  pieces.push(Piece { shown, freedom })
}

fn Row.has(self, freedom: Freedom) -> Bool {
  (@opening + @beats.flat_map(beat => beat.tail)).any(piece => piece.freedom == freedom)
}

// Only the first unmatched sound is marked, since one slip puts all that follow it out of step.
type ColumnMark = matched | unmatched | awaited | unread

fn mark_of(column: Int, mismatch: Mismatch?) -> ColumnMark {
  first = mismatch else return :matched
  if column < first.at { return :matched }
  if column > first.at { return :unread }
  if first.fault is :missing(_) { :awaited } else { :unmatched }
}

pub view LineUp(half_line: Str, answer: Str, alphabet: Alphabet, form: Form) {
  live aligned = echo.align(half_line, answer, alphabet, form)
  live top = Row(half_line, alphabet, form, @aligned, start: 0)
  live bottom = Row(answer, alphabet, form, @aligned, start: @aligned.passed_over)
  live description = "{spelled(@top)}, over {spelled(@bottom)}"
  live freedoms = Freedom.all.filter(freedom => @top.has(freedom) or @bottom.has(freedom))

  <div class="line-up" role="img" aria-label={@description}>
    if not (@top.opening.is_empty() and @bottom.opening.is_empty()) {
      <div class="opening">
        <i class="top"><Pieces pieces={@top.opening}/></i>
        <i class="bottom"><Pieces pieces={@bottom.opening}/></i>
      </div>
    }
    for column in 0..max(@top.beats.size, @bottom.beats.size) {
      <div class="column {mark_of(column, @aligned.mismatch).name}">
        <b class="top">{@top.beats.get(column)?.consonant else ""}</b>
        <i class="top"><Pieces pieces={@top.beats.get(column)?.tail else []}/></i>
        <span class="tie">"{column + 1}"</span>
        <b class="bottom">{@bottom.beats.get(column)?.consonant else ""}</b>
        <i class="bottom"><Pieces pieces={@bottom.beats.get(column)?.tail else []}/></i>
      </div>
    }
  </div>
  if not @freedoms.is_empty() {
    <div class="legend" aria-hidden="true">
      for freedom in @freedoms { <span class="free {freedom.name}">{freedom.label}</span> }
    </div>
  }
}

// An answer under its round's half line, by that round's sounds and form.
pub view RoundLineUp(card: RoundCard, answer: Str) {
  <LineUp half_line={card.half_line} answer={answer} alphabet={card.alphabet} form={card.form}/>
}

view Pieces(pieces: List<Piece>) {
  for i, piece in pieces key i {
    if piece.freedom is some(freedom) {
      <span class="free {freedom.name}">{piece.shown}</span>
    } else {
      {piece.shown}
    }
  }
}

fn spelled(row: Row) -> Text {
  said = spelled_free(row.opening)
    + row.beats.flat_map(beat => [beat.consonant] + spelled_free(beat.tail))
  if said.is_empty() { "nothing" } else { said.join(" ") }
}

fn spelled_free(pieces: [Piece]) -> List<Text> {
  pieces.filter_map(piece => piece.freedom.map(freedom => "{piece.shown} ({freedom.label})"))
}

// Says in words what the line-up shows.
pub view Outcome(half_line: Str, answer: Str, alphabet: Alphabet, form: Form) {
  live aligned = echo.align(half_line, answer, alphabet, form)
  live is_repeat = echo.is_repeat(half_line, answer)

  <div class="outcome" role="status">
    match @aligned.mismatch {
      none => {
        if form is not :strict {
          <p class="success">
            <Icon name={icons.circle_check}/>"This passes as {@aligned.passes_as().label}."
          </p>
        } else if not @is_repeat {
          <p class="success"><Icon name={icons.circle_check}/>"Every consonant is answered."</p>
        }
        if @is_repeat {
          <p class="warning">
            <Icon name={icons.repeat}/>"This passes, but it only repeats the half line."
          </p>
        }
      }
      some(mismatch) => if mismatch.fault is :missing(_) {
        <p class="muted"><Icon name={icons.circle_dashed}/>{mismatch.explain()}</p>
      } else {
        <p class="danger"><Icon name={icons.circle_x}/>{mismatch.explain()}</p>
      }
    }
  </div>
}
