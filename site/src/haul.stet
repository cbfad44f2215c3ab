// The catch on every branch, as a picture and as a table.
import browser
import fields
import extra/data_table
import widgets/dialog
import ./paint/portrait
import ./rules/branches { Branch, arm_count, branch_count, name_of }
import ./rules/tally
import ./sea/geometry { at }

pub view Portrait(catches: List<Int>) {
  var chosen: Branch? = none
  live carried = tally.carried_along(catches)

  fn choose(event: PointerEvent) {
    pixel = at(event.x, event.y) * (portrait.side / event.width)
    @chosen = portrait.branch_near(portrait.lens.to_sea(pixel))
  }

  task repaint {
    restart on @chosen

    await next_draw()
    pen = document.element("canvas#portrait").get_context("2d") else return
    portrait.paint(pen, catches, @chosen)
  }

  <figure class="portrait">
    <canvas
      id="portrait"
      width="1300"
      height="1300"
      role="img"
      aria-label="The star, with the catch on each of its branches"
      on.pointermove={choose(event)}
      on.pointerdown={choose(event)}
    ></canvas>
    <figcaption>
      if @chosen is some(branch) {
        "Branch {name_of(branch)} caught {catches[branch]}, and carried {@carried[branch]} inward."
      } else {
        "Each pearl is one branch's catch. Point at one to trace it."
      }
    </figcaption>
  </figure>
}

// A bar for each arm, which shows how much of the catch came down it.
pub view ArmTotals(catches: List<Int>) {
  live totals = tally.carried_along(catches)[..arm_count].list()
  live most = max(@totals.max() else 0, 1)

  <ul class="arms" aria-label="The catch on each arm">
    for arm, total in @totals key arm {
      <li>
        <span>"Arm {name_of(arm)} "</span>
        <span class="bar" style.width="{100 * total / @most}%"></span>
        <b>"{total}"</b>
      </li>
    }
  </ul>
}

pub data Row { name: Text, caught: Int, carried: Int }
pub Row is fields.Fields

fn rows_for(catches: [Int]) -> List<Row> {
  carried = tally.carried_along(catches)
  List.filled_by(branch_count, branch => Row {
    name: name_of(branch),
    caught: catches[branch],
    carried: carried[branch],
  })
}

pub view BranchTable(catches: List<Int>, on.close) {
  live columns = [
    data_table.column("name", "Branch"),
    data_table.column("caught", "Caught", numeric: true, searchable: false),
    data_table.column("carried", "Carried inward", numeric: true, searchable: false),
  ]
  live table = data_table.table(
    rows_for(catches),
    row => row.name,
    @columns,
    default_sort: "-caught",
    is_paged: false,
  )

  <dialog.Dialog class="ledger" aria-label="Every branch" on.close={on.close()}>
    <header>
      <h2>"Every branch"</h2>
      <button on.click={on.close()}>"Close"</button>
    </header>
    <p class="muted">
      "A branch is named for its arm, and for turning left or right at each fork."
    </p>
    <data_table.Table table={@table} label="The catch on every branch" cards={false}/>
  </dialog.Dialog>
}
