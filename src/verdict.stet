// What any of the searches for a table comes to.
import ./plan { Plan }
import ./timing { Offset }

pub type Verdict =
  | fits(List<Offset>)
  | impossible(Plan)                    // A part of the plan that has no table.
  | unknown(hardest_first: List<Size>)  // Just the jobs that have proved hard, if any have.
