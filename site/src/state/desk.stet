// The study that's open, and every change that can be made to it. Each is saved and can be undone.
import storage
import extra/undo
import widgets/toasts
import ../rules/clock { Span }
import ../rules/marks { Marks }
import ../rules/periods { Period }
import ../rules/ranking
import ../rules/separation { TooLittleCalm }
import ../rules/storm_search { Threshold, has_every_storm }
import ../rules/study { Begun, Setup, Source, Study }
import ../rules/tides { Method }

// This record's worst storm struck near low water, so it shows what the page is for.
const first_seed = 29
const first_setup = Setup { source: :invented(first_seed), periods: periods.standard, marks: [] }

live saved = storage.slot("study", first_setup, on.outside_change: take_up_saved())

pub var open: Study = restored(@saved.found)
var history = undo.History<Setup>.new(max_steps: 100)

pub live source = @open.source
pub live ranked = ranking.rank(@open.sea)
pub live gaps = @open.sea.record.gaps()
pub live can_undo = @history.can_undo()
pub live can_redo = @history.can_redo()

// Saved work can also be readable and yet make no record, and the invented one then stands in.
pub live is_saved_unreadable =
  @saved.is_unreadable or (@saved.value.source != @source and not @saved.has_failed)

fn restored(setup: Setup?) -> Study {
  if setup is some(found) and Study.restore(found) is some(study) { return study }
  Study.begin(first_setup.source, first_setup.periods).study
}

// Another tab has changed the study, and an Undo here would erase its work.
fn take_up_saved() {
  @open = restored(@saved.found)
  @history.clear()
}

fn change_to(take next: Study) {
  (before, after) = (@open.setup(), next.setup())
  if before == after { return }
  @history.record(before)
  @saved.set(after)
  @open = next
}

pub fn step_back() {
  var setup = @open.setup()
  if @history.undo(edit setup) { return_to(setup) }
}

pub fn step_forward() {
  var setup = @open.setup()
  if @history.redo(edit setup) { return_to(setup) }
}

fn return_to(setup: Setup) {
  @open = Study.restore(setup) else panic("a study that was open can be made again")
  @saved.set(setup)
}

pub fn load(next: Source) {
  // No new study leaves a storm unmarked without a word.
  claim after Study.begin(_, _) returned begun {
    has_every_storm(begun.study.sea.marks, begun.study.sea, 90) or toasts.show called
  }

  Begun { study, refusal } = Study.begin(next, @open.sea.periods)
  if refusal is some(cause) {
    toasts.show(
      "Storms were found, but none is marked. {cause.explanation("Marking them")}",
      kind: :warning,
      duration: 10s,
    )
  }

  change_to(study)
}

pub fn invent_another() {
  claim before load(next) { next is :invented(_) }

  load(:invented(if @source is :invented(seed) { seed + 1 } else { first_seed }))
}

pub fn set_periods(wanted: [Period]) { change_to(@open.with_periods(wanted)) }

pub fn set_method(wanted: Method) {
  if wanted != @open.sea.method { change_to(@open.with_method(wanted)) }
}

fn refuse_marks(cause: TooLittleCalm) { toasts.show(cause.explanation("That"), kind: :error) }

// Returns false if the marks were refused.
fn set_marks(marks: Marks) -> ignorable Bool {
  next = @open.with_marks(marks) catch cause {
    refuse_marks(cause)
    return false
  }

  change_to(next)
  true
}

// Marks the part of a span that's on the record, and returns that part.
pub fn mark(span: Span) -> Span? {
  part = span.shared_with(@open.sea.record.span()) else {
    toasts.show("That’s outside the record.", kind: :error)
    return none
  }

  var marks = copy @open.sea.marks
  marks.add(part)
  if set_marks(marks) { part } else { none }
}

pub fn unmark(span: Span) {
  var marks = copy @open.sea.marks
  marks.remove(span)
  set_marks(marks)
}

pub fn unmark_all() { set_marks(Marks()) }

pub fn find_storms(threshold: Threshold) {
  next = @open.with_storms_marked(threshold) catch cause { return refuse_marks(cause) }
  if next.sea.marks == @open.sea.marks {
    return toasts.show("Nothing outside the marks rises {threshold} cm above the tide.")
  }

  change_to(next)
  toasts.show(
    "The ranking now has {@open.sea.marks.spans.size.with_noun("storm", "storms")}.",
    kind: :success,
  )
}
