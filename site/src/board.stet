// The crew's board of open permits, and their record of closed ones.
import icons { Icon }
import extra/data_table { DataTable, FilterOption }
import ../../share/role { Role }
import ../../share/status { Status }
import ../../src/board { Lamp, Row }
import ./layout { Shell }
import ./nights { Nights, span_of }
import ./permit_screen { StatusBadge }
import ./swatch { Swatch }
import ./times

pub view Board(rows: List<Row>, role: Role) {
  live tasks = rows.filter(row => not row.task.is_empty())

  <title>"Open permits"</title>
  <header>
    <h1>"Open permits"</h1>
    if role is :splicer {
      <a class="button primary" href="/request">"Request a permit"</a>
    }
  </header>
  if rows.is_empty() {
    <p class="empty">
      "No permits are open. "
      if role is :admin {
        <a href="/network">"Set up the network, or load the sample."</a>
      }
    </p>
  } else {
    <Counts rows={rows}/>
    if not @tasks.is_empty() {
      <section>
        <h2>"For you"</h2>
        <ul class="job-cards">
          for row in @tasks { <TaskCard row={row}/> }
        </ul>
      </section>
    }
    <Nights rows={rows}/>
    <section>
      <h2>"Every open permit"</h2>
      <PermitTable rows={rows} are_open={true}/>
    </section>
  }
}

view Counts(rows: List<Row>) {
  <dl class="stats">
    <div>
      <dt>"With owners"</dt><dd>{rows.count(it => it.status is :waiting | :declined)}</dd>
    </div>
    <div><dt>"Ready to sign"</dt><dd>{rows.count(it => it.status is :ready)}</dd></div>
    <div><dt>"Signed"</dt><dd>{rows.count(it => it.status is :signed)}</dd></div>
    <div>
      <dt>"Closures open"</dt><dd>{rows.count(it => it.status is :under_way | :overrunning)}</dd>
    </div>
    <div><dt>"In conflict"</dt><dd>{rows.count(it => it.has_conflict)}</dd></div>
  </dl>
}

view TaskCard(row: Row) {
  <li class="card">
    <div class="row">
      <a href="/permits/{row.id}">{row.closure}</a>
      <span class="end"><StatusBadge status={row.status}/></span>
    </div>
    <small>{times.window(span_of(row))}</small>
    <p>{row.task}</p>
  </li>
}

view ClosedScreen(before: Text? = none) at "/closed" in Shell {
  live page = await Server.board.closed(before)

  <title>"History"</title>
  <h1>"History"</h1>
  if @page.rows.is_empty() {
    <p class="empty">"Jobs are kept here once they're finished or withdrawn."</p>
  } else {
    <PermitTable rows={@page.rows} are_open={false}/>
  }
  <nav class="row">
    if before is not none { <a href="/closed">"Latest permits"</a> }
    if @page.next is some(next) {
      <a href="/closed?before={next}" class="end">"Older permits"</a>
    }
  </nav>
}

view PermitTable(rows: List<Row>, are_open: Bool) {
  live statuses = Status.all
    .filter(status => are_open != (status is :finished | :withdrawn))
    .map(status => FilterOption { value: status.name, label: status.label })
  live columns = [
    data_table.column("closure", "Closure", also_shows: ["id"]),
    data_table.column("start", "Window"),
    data_table.column("strands", "Strands", has_data: false),
    data_table.column("status", "Status", options: @statuses),
    if are_open {
      data_table.column("held_by", "Waiting on", cell_class: "wrap")
    } else {
      data_table.column("work", "Work")
    },
    data_table.column("splicer", "Splicer", filter: true),
  ]
  live table = data_table.table(
    rows,
    row => row.id,
    @columns,
    default_sort: if are_open { "start" } else { "-start" },
  )

  <DataTable table={@table} label="Permits">
    view cell(row, field) {
      match field {
        "closure" => {
          <a class="row-link" href="/permits/{row.id}">{row.closure}</a>
          <small class="reference">" {row.id}"</small>
        }
        "start" => "{times.window(span_of(row))}"
        "strands" => <Lamps lamps={row.lamps}/>
        "status" => {
          <StatusBadge status={row.status}/>
          if row.has_conflict {
            " " <span class="badge danger"><Icon name={icons.zap}/>"Conflict"</span>
          }
        }
        else => "{@table.cell_text(row, field)}"
      }
    }
  </DataTable>
}

view Lamps(lamps: List<Lamp>) {
  <span
    class="lamps"
    role="img"
    aria-label="{lamps.count(lamp => lamp.is_lit)} of {lamps.size} lit"
  >
    for lamp in lamps key lamp.strand.label() {
      <Swatch strand={lamp.strand} is_lit={lamp.is_lit}/>
    }
  </span>
}
