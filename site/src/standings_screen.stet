// The class's league table.
import avatar { Avatar }
import extra/data_table
import ../../src/classes
import ../../src/standings
import ./class_frame { ClassFrame }
import ./layout { Shell }

view StandingsScreen(id: Text) at "/classes/{id}/standings" in Shell {
  live info = await Server.classes.info(id)
  live rows = await Server.standings.list(id)
  var is_phone = Window.matches_media("(max-width: 40rem)")
  live columns = [
    data_table.column("place", "Place", width: 64),
    data_table.column("name", "Player"),
    data_table.column("wins", "Wins", width: if @is_phone { 64 } else { 120 }, numeric: true),
    data_table.column("answers", "Answers", hidden: @is_phone, width: 120, numeric: true),
    data_table.column("half_lines", "Lines set", hidden: @is_phone, width: 120, numeric: true),
  ]
  live table = data_table.table(@rows, row => row.id, @columns)

  <ClassFrame info={@info} section={:standings}/>
  <data_table.Table
    table={@table}
    label="Standings"
    empty="Nobody has joined yet."
    cards={false}
    class="standings"
  >
    view cell(row, field) {
      if field == "name" {
        <span class="row">
          <Avatar name={row.name}/>
          <span class="player">
            {row.name} if row.is_me { " (you)" }
          </span>
        </span>
      } else {
        <span class="figure" class.leader={field == "place" and row.place == 1 and row.wins > 0}>
          {@table.cell_text(row, field)}
        </span>
      }
    }
  </data_table.Table>
  if @table.page_count > 1 { <data_table.Footer table={@table}/> }
  <p class="muted">"A round is counted once its winner has been picked."</p>
}
