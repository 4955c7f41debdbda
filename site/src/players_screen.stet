// The tutor's list of players, and the code that lets more in.
import avatar { Avatar }
import browser { window }
import icons { Icon }
import widgets/dialog
import widgets/toasts
import ../../src/attendance { LastAnswer }
import ../../src/classes
import ../../src/players { ListedPlayer }
import ./class_frame { ClassFrame }
import ./layout { Shell }
import ./verse { MarkedVerse }

view PlayersScreen(id: Text) at "/classes/{id}/players" in Shell {
  live info = await Server.classes.info(id)
  live register = await Server.players.register(id)

  <ClassFrame info={@info} section={:players}/>
  <div class="with-aside">
    if @register.players.is_empty() {
      <p class="empty">"Players appear here as they join."</p>
    } else {
      <div class="stack">
        <ul class="list">
          for player in @register.players { <PlayerRow class_id={id} player={player}/> }
        </ul>
        <p class="muted">
          "A round is counted once its winner has been picked, or it has closed with no answers."
        </p>
      </div>
    }
    <CodeCard class_id={id} code={@register.code}/>
  </div>
}

view PlayerRow(class_id: Text, player: ListedPlayer) {
  <li>
    <Avatar name={player.name}/>
    <div class="attendance">
      <span class="player">{player.name}</span>
      if player.last_answer?.is_quiet == true { " " <span class="badge warning">"Quiet"</span> }
      if not player.is_removed { <LastAnswered last={player.last_answer}/> }
    </div>
    if player.is_removed {
      <span class="badge">"Removed"</span>
      <button
        aria-label="Let {player.name} back in"
        on.click={await Server.players.set_removed(class_id, player.id, false)}
      >
        "Let back in"
      </button>
    } else {
      <button
        class="ghost"
        aria-label="Remove {player.name}"
        on.click={
          detail = "Their answers stay, and you can let them back in."
          if await dialog.confirm(
            "Remove {player.name}?",
            detail: detail,
            accept: "Remove",
            is_destructive: true,
          ) {
            await Server.players.set_removed(class_id, player.id, true)
          }
        }
      >
        "Remove"
      </button>
    }
  </li>
}

view LastAnswered(last: LastAnswer?) {
  <small>
    if last is some(answer) {
      "Last answered “"
      <a href="/rounds/{answer.round_id}">
        <MarkedVerse text={answer.half_line} alphabet={answer.alphabet}/>
      </a>
      "”"
      if answer.missed_since > 0 { " · missed {answer.missed_since} since" }
    } else {
      "No answers yet"
    }
  </small>
}

view CodeCard(class_id: Text, code: Text) {
  <aside class="card stack">
    <h2>"The class's code"</h2>
    <p class="code">{code}</p>
    <p class="muted">"Anyone who has it can join."</p>
    <button
      class="primary"
      on.click={
        if await Clipboard.write("{window.origin}/join/{code}") {
          toasts.show("The link is ready to paste.", kind: :success)
        } else {
          toasts.show("Your browser wouldn't copy it. Give out the code instead.", kind: :error)
        }
      }
    >
      <Icon name={icons.link}/>
      "Copy a link to join"
    </button>
    <button
      on.click={
        detail = "The old code and its link will stop working. Those who have joined stay."
        if await dialog.confirm("Make a new code?", detail: detail, accept: "Replace it") {
          await Server.players.renew_code(class_id)
        }
      }
    >
      "Make a new code"
    </button>
  </aside>
}
