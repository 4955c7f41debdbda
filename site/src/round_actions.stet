// The buttons that end a round. None can be undone, so each asks first.
import router
import widgets/dialog
import ../../src/closing
import ../../src/rounds { RoundPage }

pub view RoundActions(round: RoundPage) {
  live id = round.card.id

  fn close() {
    detail = "Nobody can answer after that, and it can't be reopened."
    if await dialog.confirm("Close this round now?", detail: detail, accept: "Close it") {
      await Server.closing.close(@id)
    }
  }

  fn call_off() {
    detail = "It will end with no winner, and its answers will stay hidden."
    if await dialog.confirm(
      "Call off this round?",
      detail: detail,
      accept: "Call it off",
      is_destructive: true,
    ) {
      await Server.closing.call_off(@id)
    }
  }

  fn take_back() {
    if await dialog.confirm(
      "Take back this half line?",
      accept: "Take it back",
      is_destructive: true,
    ) {
      await Server.rounds.take_back(@id)
      router.replace("/classes/{round.class_id}")
    }
  }

  if round.allowed.has(:close) {
    <button class="primary" on.click={await close()}>"Close the round now"</button>
  }
  if round.allowed.has(:take_back) {
    <button on.click={await take_back()}>"Take back the half line"</button>
  } else if round.allowed.has(:call_off) {
    <button on.click={await call_off()}>"Call off the round"</button>
  }
}
