// A set of conflicts that takes little memory, since it keeps each period's name only once.
import ./conflicts { Conflict, Kind }
import ./plan { StagePeriod }

pub type ConflictSet {
  numbers: Map<StagePeriod, Size> = Map(),
  members: Set<(Kind, Size, Size)> = Set(),
}
  claim every _, number in @numbers { number < @numbers.size }
  claim every a, m in @numbers {
    every b, n in @numbers {
      if m == n { a == b }
    }
  }
  claim every member in @members { member.1 < @numbers.size and member.2 < @numbers.size }

pub fn ConflictSet.new() -> ConflictSet { ConflictSet {} }

pub fn ConflictSet.size(self) -> Size { @members.size }

pub spec fn ConflictSet.has(self, conflict: Conflict) -> Bool {
  first = @numbers.get(conflict.first) else return false
  second = @numbers.get(conflict.second) else return false
  @members.has((conflict.kind, first, second))
}

// **Counting.** Each conflict that it has adds one to its size.
pub proof fn counts_each(set: ConflictSet, conflicts: [Conflict]) {
  require conflicts.all_distinct(each => each), every each in conflicts { set.has(each) }
  claim conflicts.size <= set.size()

  pigeonhole(
    conflicts,
    each => (each.kind, set.numbers.get(each.first) else 0, set.numbers.get(each.second) else 0),
    set.members.keys(),
  )
}

pub fn ConflictSet.add(edit self, added: Conflict) {
  claim every each: Conflict { @has(each) == (each == added or (old self).has(each)) }
  claim @size() == (old self).size() + if (old self).has(added) { 0 } else { 1 }

  first = number_of(edit @numbers, added.first)
  second = number_of(edit @numbers, added.second)
  @members.add((added.kind, first, second))
}

fn number_of(edit numbers: Map<StagePeriod, Size>, period: StagePeriod) -> Size {
  next = numbers.size
  numbers.get_or_insert(period, next)
}
