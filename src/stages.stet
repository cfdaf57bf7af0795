// Losses are measured against the best total at the same stage of the leg, so that the sweeps'
// errors mostly cancel. The stages lie between the leads of the fastest route's cells.
import ./grid { Cell }
import ./leg_ends { Ends }

pub type Stages { bounds: List<F64>, best_totals: List<F64> }

pub fn Stages.new(leads: [F64]) -> Stages {
  Stages { bounds: leads.sorted(), best_totals: List.filled(leads.size - 1, F64.infinity()) }
}

// Counts a cell in each stage where it's on a cut.
pub fn Stages.add(edit self, ends: Ends, cell: Cell) {
  lead = ends.lead_at(cell) else return
  (ahead, total) = (ends.lead_ahead(cell, lead), ends.runner_total(cell))
  starts = @bounds[..@best_totals.size]
  for stage in @stage_of(lead)..starts.partition_point(start => start <= lead or start < ahead) {
    @best_totals[stage] = min(@best_totals[stage], total)
  }
}

// The best total in the stage that has this lead. Returns none if it's beyond the leg's ends.
pub fn Stages.best_total(self, lead: F64) -> F64? {
  if @bounds[0] <= lead < @bounds[@bounds.size - 1] { @best_totals[@stage_of(lead)] } else { none }
}

fn Stages.stage_of(self, lead: F64) -> Int { @bounds[1..].partition_point(end => end <= lead) }
