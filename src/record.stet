// A supplier's recent verdicts, which set the strictness of their next inspection.
// `Batch.recorded_verdict` says which verdicts count.
import ./inspection { Verdict }
import ./plan { Strictness }

const remembered = 10

// The latest verdict comes first.
pub data Record { recent: List<Verdict> = [] } where recent.size <= remembered

pub fn Record.after(self, verdict: Verdict) -> Record {
  claim result.recent.size == min(@recent.size + 1, remembered) and result.recent[0] == verdict
  claim every at in 1..result.recent.size { result.recent[at] == @recent[at - 1] }

  // A rejection never earns an easier inspection, nor an acceptance a harder one.
  claim if verdict is :rejected { Int(result.strictness()) >= Int(@strictness()) }
  claim if verdict is :accepted { Int(result.strictness()) <= Int(@strictness()) }

  var recent = copy @recent
  recent.insert(0, verdict)
  recent.truncate(remembered)
  Record { recent }
}

// Two rejections among the last five verdicts tighten inspection, and ten acceptances in a row
// reduce it.
pub fn Record.strictness(self) -> Strictness {
  claim (result is :tightened)
    == (range_list(0, 5).count(at => @recent.get(at) == some(:rejected)) >= 2)
  claim (result is :reduced) == every at in 0..10 { @recent.get(at) == some(:accepted) }

  if @recent.first_items(5).count(verdict => verdict is :rejected) >= 2 { return :tightened }
  if @recent.size == remembered and not @recent.has(:rejected) { :reduced } else { :normal }
}
