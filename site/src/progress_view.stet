// How many cooks each change has, and how far along they are.
import avatar { Avatar }
import fields
import extra/data_table
import ../../share/closing { CookProgress, count_unfinished }
import ../../src/progress { Progress }

data ChangeRow { id: Int, name: Text, brought: Int, dealt: Int, completed: Int }

ChangeRow is fields.Fields

pub view ProgressView(progress: Progress, is_later_round: Bool) {
  live columns = [
    data_table.column("name", "Change", cell_class: "wrap"),
    data_table.column("brought", "Brought", hidden: not is_later_round),
    data_table.column("dealt", "Dealt"),
    data_table.column("completed", "Completed"),
  ]
  live rows = progress.changes.map(it => ChangeRow {
    id: it.id,
    name: it.name,
    brought: it.brought,
    dealt: it.dealt,
    completed: it.completed,
  })

  live changes = data_table.table(@rows, row => "{row.id}", @columns)
  live unfinished = count_unfinished(progress.cooks)

  <dl class="stats">
    <div><dt>"Cooks"</dt><dd>"{progress.cooks.size}"</dd></div>
    <div><dt>"Still baking"</dt><dd>"{@unfinished}"</dd></div>
    <div><dt>"Finished"</dt><dd>"{progress.cooks.size - @unfinished}"</dd></div>
  </dl>
  <data_table.Table table={@changes} label="Progress of each change" cards={is_later_round}>
    view cell(row, field) {
      if field == "name" { <bdi>{row.name}</bdi> } else { {@changes.cell_text(row, field)} }
    }
  </data_table.Table>
  if is_later_round {
    <small class="muted">
      "Brought pairs were completed in earlier rounds, and count in this one."
    </small>
  }
  <h2>"Your cooks"</h2>
  if progress.cooks.is_empty() {
    <p class="empty">"Nobody is cooking yet. Send them the link."</p>
  }
  <ul class="list" id="cooks">
    for i, cook in progress.cooks key i { <CookRow cook={cook}/> }
  </ul>
}

view CookRow(cook: CookProgress) {
  <li>
    <Avatar name={cook.name}/>
    <div>{cook.name}</div>
    match cook.rated {
      0 => <span class="status">"Nothing rated yet"</span>
      1 => <span class="status warning">"One batch rated"</span>
      else => <span class="status success">"Both rated"</span>
    }
  </li>
}
