// Small views of verse and its sounds.
import ../../share/alphabet { Alphabet }
import ../../share/halves
import ../../share/round_terms { Form }
import ../../share/sounds

// Half a line as it reads, with its consonants picked out.
pub view MarkedVerse(text: Str, alphabet: Alphabet) {
  <span class="marked">
    for sound in sounds.read(text, alphabet) key sound.start {
      if sound.kind is :consonant { <b>{sound.shown}</b> } else { {sound.shown} }
    }
  </span>
}

// The consonants of a half line that have to be answered.
pub view ConsonantRow(label: Str, text: Str, alphabet: Alphabet, form: Form) {
  live consonants = halves.to_answer(text, alphabet, form)

  if not @consonants.is_empty() {
    <dl class="sound-key">
      <dt>{label}</dt>
      <dd class="pairs">
        for i, name in @consonants key i { <span>{name}</span> }
      </dd>
    </dl>
  }
}

// The lists are the groups and the silent consonants.
pub view SoundKey(alphabet: Alphabet, shows_lists: Bool) {
  <dl class="sound-key">
    <dt>"Vowels, which are free"</dt>
    <dd class="vowels">
      for vowel in alphabet.vowels { <span>{vowel}</span> }
    </dd>
    if not alphabet.pairs.is_empty() {
      <dt>"Pairs that are one consonant"</dt>
      <dd class="pairs">
        for pair in alphabet.pairs key pair.spelling() { <span>{pair.spelling()}</span> }
      </dd>
    }
    if shows_lists and not alphabet.groups.is_empty() {
      <dt>"Groups that answer each other in Croes and Traws"</dt>
      <dd class="groups">
        for i, group in alphabet.groups key i { <span>{group.join(" ")}</span> }
      </dd>
    }
    if shows_lists and not alphabet.silent.is_empty() {
      <dt>"Silent in Croes and Traws"</dt>
      <dd class="silent-ones">
        for name in alphabet.silent { <span>{name}</span> }
      </dd>
    }
  </dl>
}
