// The screen that a class's link opens, for a player who is about to join.
import router
import ../../src/players
import ./layout { Shell }

view JoinScreen(code: Text) at "/join/{code}" in Shell {
  live class = await Server.players.invitation(code)

  <title>"Join a class"</title>
  <div class="empty">
    <h1>{@class.class_name}</h1>
    <p>"{@class.tutor} invites you to join this class."</p>
    <button
      class="primary"
      on.click={
        id = await Server.players.join(code)
        router.replace("/classes/{id}")
      }
    >
      "Join the class"
    </button>
  </div>
}
