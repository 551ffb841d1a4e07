// Says which other cuts stand in a permit's way, or soon may.
import ../../share/conflict { Conflict }
import ./times

pub view ConflictList(conflicts: List<Conflict>) {
  for i, conflict in conflicts key i {
    <div
      class="alert conflict"
      class.danger={conflict.is_blocking()}
      class.warning={not conflict.is_blocking()}
    >
      <p>
        <strong>"{conflict.circuit} and {conflict.twin} would both be cut. "</strong>
        match conflict.cause {
          :own_strands => "They protect each other, so one of them needs a permit for another night."
          :signed => {
            <OtherJob conflict={conflict}/>
            " is already signed for {times.window(conflict.window)}."
          }
          :under_way => {
            <OtherJob conflict={conflict}/> " is under way, and has to be finished first."
          }
          :rival => {
            <OtherJob conflict={conflict}/>
            " asks for {times.window(conflict.window)}, and only one of the two can be signed."
          }
        }
      </p>
    </div>
  }
}

view OtherJob(conflict: Conflict) {
  <a href="/permits/{conflict.permit_id}">"{conflict.permit_id} at {conflict.closure}"</a>
}
