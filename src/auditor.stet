// Audits each edition in the background, and keeps the latest report for staff to read.
import cores
import error
import tasks
import server/listener
import ./audit { Overlap, Report }
import ./protocol { Rejection }
import ./staff { Staff }
import ./state { database, Edition }

pub type Outcome = running | failed | finished(Frozen<Report>)

pub shared port Reports = Board { post, outcome_for }

pub type Board { edition: Int = 0, outcome: Outcome = :running }

pub fn Board.new() -> Board { Board {} }

fn Board.post(edit self, edition: Int, take outcome: Outcome) {
  claim @edition == edition and identical(@outcome, old outcome)

  @edition = edition
  @outcome = outcome
}

fn Board.outcome_for(self, edition: Int) -> Outcome {
  // One edition is never given another's report.
  claim result is :running or edition == @edition

  if edition == @edition { @outcome } else { :running }
}

// Runs until the server stops. A new edition cancels the audit of the one that it replaces.
pub fn run() {
  var audited = 0
  while wait_for_edition_after(audited) {
    edition = state.current() else panic("there has been a load")
    audited = edition.number
    tasks.cancel_when(
      () => audit_edition(edition),
      () => { _ = wait_for_edition_after(edition.number) },
    )
  }
}

// Returns false if the task is canceled first.
fn wait_for_edition_after(number: Int) -> Bool {
  while database.state().edition <= number {
    news = database.watch(state => state.edition > number) catch error.Error(failure) {
      if tasks.is_canceled() { return false }
      panic("the edition's number is in memory, so reading it can't fail: {failure}")
    }

    if not news.key.wait_until(forever, () => news.is_due()) { return false }
  }

  not tasks.is_canceled()
}

fn audit_edition(edition: Edition) {
  // A report is only ever posted for the edition that it was worked out from.
  claim before Reports.post(posted, outcome) {
    posted == edition.number
      and if outcome is :finished(report) {
        report.value == audit.report_on(edition.atlas)
      } else {
        true
      }
  }

  number = edition.number
  outcome = tasks.isolated(
    () => cores.compute(() => Frozen.of(audit.report_on(edition.atlas)))
  ) catch tasks.StopReport(stop) {
    Log.line("the audit of edition {number} failed: {stop}")
    return Reports.post(number, :failed)
  }

  report = outcome else return  // It was canceled.

  Log.line("the audit of edition {number} reports {report.overlaps.size} overlaps")
  Reports.post(number, :finished(report))
}

// Replies to AUDIT.
pub fn send_report(edit connection: listener.Connection, _staff: Staff) {
  number = state.current()?.number else fail Rejection.unloaded
  outcome = Reports.outcome_for(number)
  connection.send(heading_for(number, outcome))
  if outcome is :finished(report) {
    for some_overlaps in report.overlaps.chunks(256) {
      connection.send(some_overlaps.map(found => line_for(found)).join(""))
    }
  }
}

fn heading_for(edition: Int, outcome: Outcome) -> Text {
  count = if outcome is :finished(report) { report.overlaps.size } else { 0 }
  "AUDIT {edition} {outcome.word()} {count}\n"
}

fn Outcome.word(self) -> Str {
  // Staff are only told that they have it all when they do.
  claim (result == "complete") == (self is :finished(report) and report.is_complete)

  match self {
    :running => "running"
    :failed => "failed"
    :finished(report) => if report.is_complete { "complete" } else { "partial" }
  }
}

fn line_for(found: Overlap) -> Text {
  districts = "{found.first.label()} {found.second.label()}"
  "OVERLAP {districts} {found.place.x} {found.place.y} {found.period.words()}\n"
}
