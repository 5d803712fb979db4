// The study that's open, and every change that can be made to it.
import storage
import ../rules/periods
import ../rules/ranking
import ../rules/study { Setup, Study }

const first_setup = Setup { source: :invented(1), periods: periods.standard, marks: [] }

live saved = storage.slot("study", first_setup)

pub var open: Study = restored(@saved.found)

pub live ranked = ranking.rank(@open.sea)
pub live gaps = @open.sea.record.gaps()

fn restored(setup: Setup?) -> Study {
  if setup is some(found) and Study.restore(found) is some(study) { return study }
  Study.begin(first_setup.source, first_setup.periods)
}
