// Decides what a running version does after each call (R7 to R11 and P3).
import ./reports { Outcome, Report }

pub type Tries = Int where 1 <= it <= 10

pub type Phase = parse | publish

// A timeout is a failure. A publish call that succeeds gives the report that it published.
pub type CallResult = ok(Report) | bad | failure

// What has asked the version to end early.
pub type Mark = unmarked | replaced | withdrawn | stopped

pub type Step = publish(Report) | again | end(Outcome)

const scouting_scale = [20, 25, 30, 35, 40, 45, 50, 55, 60, 65, 70, 75, 80]

pub spec fn is_valid_grade(grade: Int) -> Bool { 20 <= grade <= 80 and grade % 5 == 0 }

pub fn is_on_scale(grade: Int) -> Bool { scouting_scale.has(grade) }

// True if a parse that gives this answer goes on to be published, unless its version is marked.
pub fn CallResult.is_publishable(self) -> Bool { self is :ok(report) and is_on_scale(report.grade) }

// `calls` counts this phase's calls, including the one that gave `answer`.
pub fn next_step(phase: Phase, answer: CallResult, calls: Int, tries: Tries, mark: Mark) -> Step {
  claim (result is :publish(_))
    == (phase is :parse
      and mark is :unmarked
      and answer is :ok(report)
      and is_valid_grade(report.grade))
  claim (result is :again)
    == (answer is :failure
      and calls < tries
      and (mark is :unmarked or (phase is :publish and mark is :replaced | :withdrawn)))
  claim if result is :publish(report) { answer == :ok(report) }

  // The outcome is "published" exactly when a publish call succeeded, even after a stop.
  claim (result is :end(:published(_))) == (phase is :publish and answer is :ok(_))
  claim if result is :end(:published(report)) { answer == :ok(report) }

  // A version that may have been published never ends as canceled.
  claim if phase is :publish { result is :again | :end(:published(_) | :unpublished) }

  // A marked parse ends as its mark says, whatever it answered, and nothing else ends that way.
  claim (result is :end(:replaced)) == (phase is :parse and mark is :replaced)
  claim (result is :end(:withdrawn)) == (phase is :parse and mark is :withdrawn)
  claim (result is :end(:stopped)) == (phase is :parse and mark is :stopped)

  // A report that's wrong is told apart from one that couldn't be read (R7 and R8).
  claim (result is :end(:rejected))
    == (phase is :parse
      and mark is :unmarked
      and (answer is :bad or (answer is :ok(report) and not is_valid_grade(report.grade))))
  claim (result is :end(:failed))
    == (phase is :parse and mark is :unmarked and answer is :failure and calls >= tries)

  can_retry = calls < tries
  match phase {
    :parse => after_parse(answer, can_retry, mark)
    :publish => after_publish(answer, can_retry and mark is not :stopped)
  }
}

// A replaced or a withdrawn mark changes nothing once publishing has begun.
pub proof fn publishing_ignores_scans(answer: CallResult, calls: Int, tries: Tries, mark: Mark) {
  require mark is :replaced | :withdrawn
  claim next_step(:publish, answer, calls, tries, mark)
    == next_step(:publish, answer, calls, tries, :unmarked)
}

fn after_parse(answer: CallResult, can_retry: Bool, mark: Mark) -> Step {
  if mark.outcome() is some(outcome) { return :end(outcome) }
  match answer {
    :ok(report) if answer.is_publishable() => :publish(report)
    :ok(_) | :bad => :end(:rejected)
    :failure => if can_retry { :again } else { :end(:failed) }
  }
}

fn after_publish(answer: CallResult, can_retry: Bool) -> Step {
  match answer {
    :ok(report) => :end(:published(report))
    :failure if can_retry => :again
    :failure | :bad => :end(:unpublished)
  }
}

// The outcome of a version that gets this mark before it's being published.
pub fn Mark.outcome(self) -> Outcome? {
  match self {
    :unmarked => none
    :replaced => :replaced
    :withdrawn => :withdrawn
    :stopped => :stopped
  }
}
