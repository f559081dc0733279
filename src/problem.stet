// What the season check finds wrong with a setup. It gathers a plan's conflicts in PlanConflicts,
// all of one subject's problems in SubjectProblems, and every subject's in SiteProblems. Each lists
// as many as a reply can hold, and only counts the rest.
import ./conflict_set { ConflictSet }
import ./conflicts { Conflict, Occurrences }
import ./schedule { Name, PeriodId, Track }
import ./setup { Subject }
import ./stage { StageId }

pub type Problem =
  | empty(StageId, Track)       // It has no periods for heating, or none for venting.
  | no_schedule(StageId, Name)  // The schedule that it follows is gone.
  | orphan(StageId, PeriodId)   // It overrides a period that its schedule doesn't have.
  | conflict(Conflict, Occurrences)

pub data Finding { subject: Subject, problem: Problem }

pub const max_listed = 1_000

// One subject's problems. Some are only counted if there are more than a reply can list.
pub data SubjectProblems { listed: List<Problem> = [], unlisted: ConflictSet = ConflictSet() }
  where unlisted.size() == 0 or listed.size >= max_listed

// A site can have over 600,000 problems, which is more than a connection has memory for. So those
// that won't be listed are only counted.
pub type SiteProblems { pub readonly listed: List<Finding> = [], pub readonly count: Size = 0 }
  claim @listed.size == min(@count, 1_000)

pub fn SiteProblems.new() -> SiteProblems { SiteProblems {} }

pub fn SiteProblems.is_empty(self) -> Bool { @count == 0 }

pub fn SiteProblems.add(edit self, subject: Subject, problems: SubjectProblems) {
  // **Long lists.** Every problem is counted, and the first ones are listed, in order.
  claim @count == old @count + problems.listed.size + problems.unlisted.size()
  claim every i, finding in @listed {
    if i < old @count {
      finding == (old @listed)[i]
    } else {
      finding.subject == subject and finding.problem == problems.listed[i - old @count]
    }
  }

  room = max_listed - @listed.size
  @listed += problems.listed.first_items(room).map(problem => Finding { subject, problem })
  @count += problems.listed.size + problems.unlisted.size()
}
