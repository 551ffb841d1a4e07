// What the crew can do to a permit, and at which points in its life. access.stet says who may.
import ../share/status { Status }

pub type Step = revise | remind | sign | send_back | start | finish | withdraw | hand_over

// Returns why it's the wrong time for a step. The first row that matches wins.
pub table untimely(step: Step, status: Status) -> Str? {
  _                    | :finished                  => "This job is already finished."
  _                    | :withdrawn                 => "This permit has been withdrawn."
  :hand_over           | _                          => none
  :finish              | :under_way or :overrunning => none
  :finish              | _                          => "This job hasn't been started."
  _                    | :under_way or :overrunning => "Work has already started on this job."
  :revise or :withdraw | _                          => none
  _                    | :lapsed                    => "This permit's window has passed."
  :start               | :signed                    => none
  :start               | _                          => "Work can't start until the duty officer has signed."
  :sign or :remind     | :signed                    => "This permit is already signed."
  :send_back           | :sent_back                 => "This permit has already been sent back."
  _                    | _                          => none
}
