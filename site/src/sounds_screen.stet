// A class's sounds, which its tutor can edit, with a desk to try them on.
import drafts
import editing { Draft }
import widgets/combobox { MultiSelect, Option }
import widgets/toasts
import ../../share/alphabet { Alphabet, welsh }
import ../../share/sound_lists { lists_of }
import ../../src/classes
import ./class_frame { ClassFrame }
import ./desk { Desk }
import ./layout { Shell }
import ./verse { SoundKey }

view SoundsScreen(id: Text) at "/classes/{id}/sounds" in Shell {
  live info = await Server.classes.info(id)
  var half_line = "Gardd y llan"

  <ClassFrame info={@info} section={:sounds}/>
  <div class="with-aside">
    <div class="stack">
      if @info.is_tutor { <SoundsEditor class_id={id} alphabet={@info.alphabet}/> }
      <h2>"Try them out"</h2>
      <Desk half_line={edit @half_line} alphabet={@info.alphabet}/>
    </div>
    <aside class="stack">
      <h2>"The class's sounds"</h2>
      <SoundKey alphabet={@info.alphabet} shows_lists={true}/>
      <p class="muted">
        "Every other letter is a consonant. Capitals and accents make no difference. A space or a hyphen keeps two letters from being a pair."
      </p>
    </aside>
  </div>
}

view SoundsEditor(class_id: Text, alphabet: Alphabet) {
  live saved = lists_of(alphabet)
  var draft = Draft.of(@saved)

  <form
    class="card"
    edits={edit @draft}
    key={class_id}
    on.submit={
      await Server.classes.set_sounds(class_id, form)
      toasts.show("Saved. New rounds will use these sounds.", kind: :success)
    }
  >
    <ChipsField
      id="vowels"
      label="Vowels"
      entries={@draft.vowels.value() else []}
      on.change={@draft.vowels.set(value)}
    />
    <ChipsField
      id="pairs"
      label="Pairs that count as one consonant"
      entries={@draft.pairs.value() else []}
      on.change={@draft.pairs.set(value)}
    />
    <ChipsField
      id="groups"
      label="Groups of consonants that answer each other"
      entries={@draft.groups.value() else []}
      on.change={@draft.groups.set(value)}
    />
    <ChipsField
      id="silent"
      label="Silent consonants"
      entries={@draft.silent.value() else []}
      on.change={@draft.silent.set(value)}
    />
    <p class="muted">
      "Press Enter after each one, and write a group with spaces, as in “ff ph”. Rounds that have been set keep the sounds that they began with."
    </p>
    <drafts.Autosave name="sounds"/>
    <div class="row">
      <button class="primary">"Save the sounds"</button>
      <button type="button" class="ghost" on.click={@draft.set(lists_of(welsh))}>
        "Fill in the Welsh ones"
      </button>
    </div>
  </form>
}

view ChipsField(id: HtmlName, label: Str, entries: List<Text>, on.change: List<Text>) {
  <div class="chips-field">
    <label for={id}>{label}</label>
    <MultiSelect
      id={id}
      allows_custom={true}
      options={[]}
      chosen={entries.map(entry => Option { value: entry, label: entry })}
      on.change={on.change(value.map(option => option.value))}
    />
  </div>
}
