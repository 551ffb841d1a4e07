// One permit, as the crew sees it: its trays on one side, and who has yet to agree on the other.
import ../../share/status { Status }
import ../../src/sheet { Sheet }
import ./approvals { Approvals }
import ./conflict_list { ConflictList }
import ./layout { Shell }
import ./times
import ./tray_diagram { Legend, Trays }

view PermitScreen(id: Text) at "/permits/{id}" in Shell {
  live permit = await Server.sheet.one(id)

  <title>"{id}, {@permit.closure}"</title>
  <header>
    <hgroup>
      <h1>{@permit.closure} <StatusBadge status={@permit.status}/></h1>
      <p><span class="reference">{id}</span> " · {@permit.place}"</p>
    </hgroup>
    if @permit.steps.has(:revise) { <a class="button" href="/permits/{id}/change">"Change"</a> }
  </header>
  <Facts permit={@permit}/>
  <div class="workbench">
    <div class="stack">
      <ConflictList conflicts={@permit.conflicts}/>
      <Trays trays={@permit.trays}/>
      <Legend/>
    </div>
    <Approvals permit={@permit}/>
  </div>
}

pub view StatusBadge(status: Status) { <span class="badge {status.tone}">{status.label}</span> }

view Facts(permit: Sheet) {
  live plan = permit.terms.plan

  <dl class="facts">
    <div><dt>"Window ({times.zone_name()})"</dt><dd>{times.window(@plan.window)}</dd></div>
    <div><dt>"Work"</dt><dd>{permit.work.label}</dd></div>
    <div><dt>"Cuts"</dt><dd>{@plan.strands.size.with_noun("strand", "strands")}</dd></div>
    <div><dt>"Splicer"</dt><dd>{permit.splicer}</dd></div>
    if not @plan.notes.is_blank() {
      <div class="notes"><dt>"Notes for the crew"</dt><dd>{@plan.notes}</dd></div>
    }
  </dl>
}
