// The class's league table.
import avatar { Avatar }
import extra/data_table
import ../../src/classes
import ../../src/standings
import ./class_frame { ClassFrame }
import ./layout { Shell }

view StandingsScreen(id: Text) at "/classes/{id}/standings" in Shell {
  live info = await Server.classes.info(id)
  live rows = await Server.standings.list(id)
  live columns = [
    data_table.column("place", "Place", width: 80),
    data_table.column("name", "Player"),
    data_table.column("wins", "Wins", numeric: true),
    data_table.column("answers", "Answers", numeric: true),
    data_table.column("half_lines", "Lines set", numeric: true),
  ]
  live table = data_table.table(@rows, row => row.id, @columns, is_paged: false)

  <ClassFrame info={@info} section={:standings}/>
  <data_table.Table
    table={@table}
    label="Standings"
    empty="Nobody has joined yet."
    class="standings"
  >
    view cell(row, field) {
      if field == "name" {
        <span class="row">
          <Avatar name={row.name}/>
          <span class="player">
            {row.name} if row.is_me { " (you)" }
          </span>
        </span>
      } else {
        <span class="figure" class.leader={field == "place" and row.place == 1 and row.wins > 0}>
          {@table.cell_text(row, field)}
        </span>
      }
    }
  </data_table.Table>
  <p class="muted">"A round is counted once its winner has been picked."</p>
}
