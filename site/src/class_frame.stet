// The heading and the links that go above each of a class's screens.
import editing { Draft }
import widgets/dialog
import ../../src/classes { ClassInfo }
import ./layout { Field, NavLink }

pub type Section = rounds | anthology | standings | sounds | players

pub view ClassFrame(info: ClassInfo, section: Section) {
  var is_renaming = false

  <title>{info.name}</title>
  <hgroup>
    <h1>{info.name}</h1>
    <p>
      <span>{byline(info)}</span>
      if info.is_tutor {
        " · "
        <button class="link" on.click={@is_renaming = true}>"Rename"</button>
      }
    </p>
  </hgroup>
  if @is_renaming {
    <RenameDialog info={info} on.close={@is_renaming = false}/>
  }
  <nav class="sections" aria-label="This class">
    <NavLink href="/classes/{info.id}" is_current={section is :rounds}>"Rounds"</NavLink>
    <NavLink href="/classes/{info.id}/anthology" is_current={section is :anthology}>
      "Anthology"
    </NavLink>
    <NavLink href="/classes/{info.id}/standings" is_current={section is :standings}>
      "Standings"
    </NavLink>
    <NavLink href="/classes/{info.id}/sounds" is_current={section is :sounds}>"Sounds"</NavLink>
    if info.is_tutor {
      <NavLink href="/classes/{info.id}/players" is_current={section is :players}>
        "Players"
      </NavLink>
    }
  </nav>
}

view RenameDialog(info: ClassInfo, on.close) {
  var draft = Draft.of(info.name)

  <dialog.Dialog aria-label="Rename the class" on.close={on.close()}>
    <form
      edits={edit @draft}
      key={info.id}
      on.submit={
        await Server.classes.rename(info.id, form)
        await on.close()
      }
    >
      <Field label="Class name" value={edit @draft} required autofocus/>
      <footer>
        <button type="button" on.click={on.close()}>"Cancel"</button>
        <button class="primary">"Save"</button>
      </footer>
    </form>
  </dialog.Dialog>
}

pub fn byline(info: ClassInfo) -> Text {
  tutor = if info.is_tutor { "You're the tutor" } else { "With {info.tutor}" }
  "{tutor} · {info.player_count.with_noun("player", "players")}"
}
