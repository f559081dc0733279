// Why a request was rejected. The client gets "ERR", the code's name and the message.
import ./problem { SiteProblems }
import ./schedule { PeriodId }
import ./setup { Setup, Subject }

pub type Code =
  | unknown     // There's no such command.
  | usage       // The command has the wrong words after it.
  | bad         // A value is malformed or out of range.
  | missing     // Something that the request names doesn't exist.
  | exists      // A period already has that name.
  | no_draft    // The command needs a draft, and none is open.
  | open_draft  // A draft is open already.
  | held        // No RESUME has followed a refused EDIT, or a line that isn't a command.
  | scope       // That edit is for the other kind of draft, or has to name its stage.
  | stale       // Someone else has committed the same schedule or compartment.
  | problems    // The change doesn't pass the checks.
  | full        // A quota has been reached.
  | unsaved     // The store can't take the change now, as when the disk is full.

pub data Rejection { code: Code, message: Text, problems: SiteProblems = SiteProblems() }

pub fn Rejection.new(code: Code, take message: Text) -> Rejection { Rejection { code, message } }

pub fn no_such(subject: Subject) -> Rejection { Rejection(:missing, "there's no {subject}") }

pub fn no_period(id: PeriodId) -> Rejection { Rejection(:missing, "there's no period {id}") }

// Says why `setup.plan(subject)` is none. A draft's schedule may have been deleted since it began.
pub fn no_plan(setup: Setup, subject: Subject) -> Rejection {
  if subject is :compartment(name) and setup.compartments.get(name) is some(own) {
    for id in own.stage_ids() {
      follows = own.stages[id].follows
      if not setup.schedules.has(follows) { return no_such(:schedule(follows)) }
    }
  }

  no_such(subject)
}

pub fn fail_if_any(take problems: SiteProblems) {
  if problems.is_empty() { return }
  fail Rejection { code: :problems, message: "{problems.count} found", problems }
}
