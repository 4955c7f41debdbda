// The heading and the links that go above each of a class's screens.
import ../../src/classes { ClassInfo }
import ./layout { NavLink }

pub type Section = rounds | anthology | standings | sounds | players

pub view ClassFrame(info: ClassInfo, section: Section) {
  <title>{info.name}</title>
  <hgroup>
    <h1>{info.name}</h1>
    <p>{byline(info)}</p>
  </hgroup>
  <nav class="sections" aria-label="This class">
    <NavLink href="/classes/{info.id}" is_current={section is :rounds}>"Rounds"</NavLink>
    <NavLink href="/classes/{info.id}/anthology" is_current={section is :anthology}>
      "Anthology"
    </NavLink>
    <NavLink href="/classes/{info.id}/standings" is_current={section is :standings}>
      "Standings"
    </NavLink>
    <NavLink href="/classes/{info.id}/sounds" is_current={section is :sounds}>"Sounds"</NavLink>
    if info.is_tutor {
      <NavLink href="/classes/{info.id}/players" is_current={section is :players}>
        "Players"
      </NavLink>
    }
  </nav>
}

pub fn byline(info: ClassInfo) -> Text {
  tutor = if info.is_tutor { "You're the tutor" } else { "With {info.tutor}" }
  "{tutor} · {info.player_count.with_noun("player", "players")}"
}
