// Every plate as every child measures it, so that the player can check each rope.
import fields
import extra/data_table
import widgets/dialog
import ../rules/cast { Child }
import ../rules/envy { covets, is_truly_bigger }
import ../rules/show { Show }

pub data Judge { child: Child }
pub Judge is fields.Fields

pub view Figures(show: Show, on.close) {
  live judges = Child.all.map(child => Judge { child })
  live table = data_table.table(@judges, judge => judge.child.name, columns())

  <dialog.Dialog class="figures" aria-label="The figures" on.close={on.close()}>
    <h2>"Every plate, as each child sees it"</h2>
    <data_table.Table table={@table} label="Plates" cards={false} class="pin-first">
      view cell(judge, field) {
        if Child.from_name(field) is some(plate) {
          <Figure show={show} judge={judge.child} plate={plate}/>
        } else {
          <b>{judge.child.called}</b>
          <small>" in {show.evening.taste_of(judge.child).units}"</small>
        }
      }
    </data_table.Table>
    <footer>
      <span class="own">"Their own"</span>
      <span class="bigger">"Bigger, but talked away"</span>
      <span class="coveted">"Envied"</span>
      <button on.click={on.close()}>"Close"</button>
    </footer>
  </dialog.Dialog>
}

fn columns() -> List<data_table.Column> {
  var all = Child.all.map(
    plate => data_table.column(plate.name, "{plate.called}’s", numeric: true, has_data: false)
  )
  all.insert(0, data_table.column("child", "Measured by", sortable: false))
  all
}

view Figure(show: Show, judge: Child, plate: Child) {
  <span
    class.own={judge == plate}
    class.bigger={is_truly_bigger(show, judge, plate)}
    class.coveted={covets(show, judge, plate)}
  >
    "{show.plate_size(judge, plate)}"
  </span>
}
