// Changes that were saved before the history said what each one touched. The rule in causes.stet
// only knows which dates those moved, and this is all that's done to make up for the rest.
import ./causes { Candidate }
import ./schedules { LineId }

// An older change lists the classes that it gave to a destination. It's a cause for those lines, so
// they're counted with the ones that it moved.
pub fn counting_added(take change: Candidate, added: [LineId]) -> Candidate {
  for line in added { change.moved.add(line) }
  change
}

// A moved date has no other cause if its destination was added or renamed by an older change.
// Unless that loaded the sample, its summary has the destination's name.
pub fn likely_causes(name: Str, changes: [Candidate]) -> List<Candidate> {
  older = changes.filter(change => change.touched is none)
  named = older.filter(change => change.summary.contains(name))
  if named.is_empty() { older } else { named }
}
