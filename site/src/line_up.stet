// Draws a half line above its answer, with each consonant over the one that should echo it.
import icons { Icon }
import ../../share/alphabet { Alphabet }
import ../../share/echo { Mismatch }
import ../../share/sounds

// A consonant, with the vowels and gaps that follow it.
data Beat { consonant: Text, tail: Text = "" }

// `opening` is whatever comes before the first consonant.
data Half { opening: Text = "", beats: List<Beat> = [] }

fn Half.new(typed: Str, alphabet: Alphabet) -> Half {
  var half = Half {}
  for sound in sounds.read(typed, alphabet) {
    if sound.kind is :consonant {
      half.beats.push(Beat { consonant: sound.shown })
    } else if half.beats.is_empty() {
      half.opening.add(sound.shown)
    } else {
      half.beats[half.beats.size - 1].tail.add(sound.shown)
    }
  }

  half
}

// Only the first unmatched sound is marked, since one slip puts all that follow it out of step.
type Standing = matched | unmatched | awaited | unread

fn standing(column: Int, mismatch: Mismatch?) -> Standing {
  first = mismatch else return :matched
  if column < first.at { return :matched }
  if column > first.at { return :unread }
  if first.fault is :missing(_) { :awaited } else { :unmatched }
}

pub view LineUp(half_line: Str, answer: Str, alphabet: Alphabet) {
  live (top, bottom) = (Half(half_line, alphabet), Half(answer, alphabet))
  live mismatch = echo.check(half_line, answer, alphabet, :strict)
  live description = "{spelled(@top)}, over {spelled(@bottom)}"

  <div class="line-up" role="img" aria-label={@description}>
    if not (@top.opening.is_empty() and @bottom.opening.is_empty()) {
      <div class="opening">
        <i class="top">{@top.opening}</i><i class="bottom">{@bottom.opening}</i>
      </div>
    }
    for column in 0..max(@top.beats.size, @bottom.beats.size) {
      <div class="column {standing(column, @mismatch).name}">
        <b class="top">{@top.beats.get(column)?.consonant else ""}</b>
        <i class="top">{@top.beats.get(column)?.tail else ""}</i>
        <span class="tie">"{column + 1}"</span>
        <b class="bottom">{@bottom.beats.get(column)?.consonant else ""}</b>
        <i class="bottom">{@bottom.beats.get(column)?.tail else ""}</i>
      </div>
    }
  </div>
}

fn spelled(half: Half) -> Text {
  if half.beats.is_empty() { "nothing" } else { half.beats.map(beat => beat.consonant).join(" ") }
}

// Says in words what the line-up shows.
pub view Outcome(half_line: Str, answer: Str, alphabet: Alphabet) {
  <div class="outcome" role="status">
    match echo.check(half_line, answer, alphabet, :strict) {
      none => if echo.is_repeat(half_line, answer) {
        <p class="warning">
          <Icon name={icons.repeat}/>"This passes, but it only repeats the half line."
        </p>
      } else {
        <p class="success"><Icon name={icons.circle_check}/>"Every consonant is answered."</p>
      }
      some(mismatch) => if mismatch.fault is :missing(_) {
        <p class="muted"><Icon name={icons.circle_dashed}/>{mismatch.explain()}</p>
      } else {
        <p class="danger"><Icon name={icons.circle_x}/>{mismatch.explain()}</p>
      }
    }
  </div>
}
