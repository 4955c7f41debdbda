// A class's first screen.
import ../../src/classes
import ./class_frame { ClassFrame }
import ./layout { Shell }

view BoardScreen(id: Text) at "/classes/{id}" in Shell {
  live info = await Server.classes.info(id)

  <ClassFrame info={@info} section={:rounds}/>
  if @info.is_tutor and @info.player_count == 0 {
    <p class="alert">
      <span>
        "Nobody has joined yet. " <a href="/classes/{id}/players">"Give your players the code."</a>
      </span>
    </p>
  }
}
