// Half a line as it reads, with its consonants picked out.
import ../../share/alphabet { Alphabet }
import ../../share/sounds

pub view MarkedVerse(text: Str, alphabet: Alphabet) {
  <span class="marked">
    for sound in sounds.read(text, alphabet) key sound.start {
      if sound.kind is :consonant { <b>{sound.shown}</b> } else { {sound.shown} }
    }
  </span>
}
