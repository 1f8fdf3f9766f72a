// Ways to judge an answer that the tests of several modules share.
import ./model
import ./plan { Plan }
import ./solve
import ./timetable { Timetable }
import ./verdict { Verdict }

// How many verdicts of each kind have been compared with the model.
pub data Tally { tables: Int = 0, conflicts: Int = 0, unknown: Int = 0 }

// Expects a table to keep every rule, and a conflict to be one. The plan has to be tiny.
pub fn Tally.compare_with_model(edit self, plan: Plan, verdict: Verdict) {
  match verdict {
    :fits(offsets) => {
      expect offsets.size == plan.jobs.size
      expect model.is_table(plan, plan.all_jobs().map(job => plan.jobs[job].slot(offsets[job])))
      @tables += 1
    }
    :impossible(part) => {
      expect not model.has_table(plan) and not model.has_table(part)
      @conflicts += 1
    }
    :unknown(_) => @unknown += 1
  }
}

// Expects the rest of a conflict to have a table, whichever job is left out.
pub fn expect_each_job_needed<E>(part: Plan, has_table: fn(Plan) -> Bool fails E) {
  for gone in part.all_jobs() {
    expect has_table(part.only(part.all_jobs().filter(job => job != gone)))
  }
}

// Expects the plan to get a table, and returns that.
pub fn table_for(plan: Plan) -> Timetable {
  :table(table) = solve.solve(plan, 1) else panic("expected a table")
  table
}
