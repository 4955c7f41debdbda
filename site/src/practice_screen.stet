// The desk with the sounds of Welsh and some half lines to try, which needs no account.
import ../../share/alphabet { welsh }
import ./desk { Desk }
import ./layout { Shell }
import ./verse { SoundKey }

data Exercise { key half_line: Text, meaning: Text }

const exercises: List<Exercise> = [
  Exercise { half_line: "Bore oer", meaning: "a cold morning" },
  Exercise { half_line: "Cân y môr", meaning: "the song of the sea" },
  Exercise { half_line: "Dydd o haf", meaning: "a summer's day" },
  Exercise { half_line: "Llais y môr", meaning: "the voice of the sea" },
  Exercise { half_line: "Gardd y llan", meaning: "the church garden" },
]

view PracticeScreen() at "/practice" in Shell {
  var half_line = "Bore oer"

  <title>"Practice"</title>
  <hgroup>
    <h1>"The practice desk"</h1>
    <p>
      "Answer a half line with the same consonants in the same order. The vowels are all yours."
    </p>
  </hgroup>
  <div class="with-aside">
    <Desk half_line={edit @half_line} alphabet={welsh}/>
    <aside class="stack">
      <h2>"Half lines to try"</h2>
      <div class="exercises">
        for exercise in exercises {
          <button
            class="plain"
            aria-label="Try {exercise.half_line}"
            aria-pressed={exercise.half_line == @half_line}
            on.click={@half_line = exercise.half_line}
          >
            <span class="verse">{exercise.half_line}</span>
            <small class="muted">{exercise.meaning}</small>
          </button>
        }
      </div>
      <h2>"The sounds of Welsh"</h2>
      <SoundKey alphabet={welsh} shows_lists={true}/>
    </aside>
  </div>
}
