// What each command does with the store. They fill a report and leave main to print it, so that a
// slow reader never holds the store's lock.
import ./blocks { Verdict }
import ./bulletins { Bulletin }
import ./identity { Id }
import ./ranges { MaxRanges }
import ./records { Record }
import ./reports { Refusal, Report }
import ./requests
import ./sections
import ./spans { Span }
import ./store { Cleaning, State, Store }
import ./sums

// A smaller log is quick to read, and isn't worth cleaning unasked.
const min_size_to_clean = 1 << 20

pub fn receive(folder: Path, take heard: List<Record>, edit report: Report) {
  // Records are reported only once they're in the log.
  claim report.output == old report.output or store.Store.append returned _
  claim before store.Store.append(_, logged) { logged == old heard }
  claim before store.Store.seal_finished { store.Store.append returned _ }
  claim if succeeds { store.Store.seal_finished returned _ }

  receipt = receipt_for(heard)
  store.create_if_missing(folder)
  var opened = store.open(folder, :writing)
  add_bad_files(opened, edit report)  // These are named even if the append fails.
  opened.append(heard)
  report.add(receipt)
  seal_finished(edit opened, edit report)
  if opened.clean_if_due(min_size_to_clean) is some(cleaning) { report.add(describe(cleaning)) }
}

fn receipt_for(heard: [Record]) -> Text {
  piece_count = heard.count(record => record is :piece(_))
  sum_count = heard.sum(record => if record is :sums(line) { line.checksums.size } else { 0 })
  var text = "logged {piece_count.with_noun("piece", "pieces")}\n"
  if sum_count > 0 { text.add("logged {sum_count.with_noun("sum", "sums")}\n") }
  text
}

pub fn clean(folder: Path, edit report: Report) {
  var opened = store.open(folder, :writing)
  seal_finished(edit opened, edit report)
  report.add(describe(opened.clean()))
}

fn seal_finished(edit opened: Store, edit report: Report) {
  opened.seal_finished(id => report.add("sealed {id.text()}\n"))
  add_bad_files(opened, edit report)
}

fn add_bad_files(opened: Store, edit report: Report) {
  for id, failure in opened.bad_files { report.add_bad_file(id, failure) }
}

fn describe(cleaning: Cleaning) -> Text {
  "cleaned the log from {cleaning.before} to {cleaning.after} bytes\n"
}

pub fn list(folder: Path, edit report: Report) {
  opened = store.open(folder, :reading)
  for id in opened.ids() {
    match state_or_report(opened, id, edit report) {
      some(:sealed(_)) => report.add(sealed_line(id))
      some(:unsealed(bulletin)) => report.add(summary_line(bulletin, survey_of(bulletin)))
      none => {}
    }
  }
}

fn state_or_report(opened: Store, id: Id, edit report: Report) -> State? {
  opened.state(id) catch failure {
    report.add_bad_file(id, failure)
    none
  }
}

// What's worked out about an unsealed bulletin, to list it or to show it.
data Survey { verdicts: Map<Size, Verdict>, disputed: List<Span> }

fn survey_of(bulletin: Bulletin) -> Survey {
  verdicts = blocks.judge(bulletin)
  disputed = requests.disputed_spans(sections.of(bulletin.pieces), verdicts)
  Survey { verdicts, disputed }
}

fn sealed_line(id: Id) -> Text { "{id.text()} sealed\n" }

fn summary_line(bulletin: Bulletin, survey: Survey) -> Text {
  word = if bulletin.holes.is_empty() { "unverified" } else { "partial" }
  disputed_size = survey.disputed.sum(span => span.size())
  "{bulletin.id.text()} {word}, {bulletin.missing_size()} missing, {disputed_size} disputed\n"
}

pub fn show(folder: Path, name_or_id: Str, edit report: Report) {
  opened = store.open(folder, :reading, about: name_or_id)
  id = find(opened, name_or_id)
  match opened.state(id) {
    :sealed(_) => report.add(sealed_line(id))
    :unsealed(bulletin) => report.add(details(bulletin))
  }
}

fn details(bulletin: Bulletin) -> Text {
  survey = survey_of(bulletin)
  bad = blocks.bad_spans(bulletin, survey.verdicts)
  var text = summary_line(bulletin, survey)
  if not bulletin.holes.is_empty() { text.add("missing {spans.format(bulletin.holes)}\n") }
  if not survey.disputed.is_empty() { text.add("disputed {spans.format(survey.disputed)}\n") }
  if not bad.is_empty() { text.add("bad {spans.format(bad)}\n") }

  summed = sums.latest(bulletin.sums).size
  if summed > 0 { text.add("sums {summed}/{sums.block_count(bulletin.id)}\n") }

  var piece_counts = Map<Text, Int>()
  for piece in bulletin.pieces { piece_counts.get_or_insert(piece.relay, 0) += piece.times }
  for relay in piece_counts.keys().sorted() {
    text.add("from {relay}: {piece_counts[relay].with_noun("piece", "pieces")}\n")
  }

  text
}

// A line for the named bulletin, or for each one, unless it's sealed.
pub fn request(
  folder: Path,
  name_or_id: Str?,
  max_ranges: MaxRanges,
  can_get_sums: Bool,
  edit report: Report,
) {
  claim before requests.ranges_for(_, allowed, _) { allowed == max_ranges }

  opened = store.open(folder, :reading, about: name_or_id)
  ids: List<Id> = if name_or_id is some(name) { [find(opened, name)] } else { opened.ids() }
  for id in ids {
    if state_or_report(opened, id, edit report) is some(:unsealed(bulletin)) {
      report.add(requests.line_for(bulletin, max_ranges, can_get_sums))
    }
  }
}

pub fn read(folder: Path, name_or_id: Str, edit report: Report) {
  opened = store.open(folder, :reading, about: name_or_id)
  id = find(opened, name_or_id)
  :sealed(verified) = opened.state(id) else fail Refusal { message: "{id.text()} isn't sealed" }
  report.output = verified.content
}

pub fn dismiss(folder: Path, name_or_id: Str, edit report: Report) {
  // It's reported only once it's in the log, and nothing else is logged or sealed.
  claim if succeeds { store.Store.append returned _ }
  claim report.output == old report.output or store.Store.append returned _
  claim before store.Store.append(_, logged) {
    any find returned id {
      logged == [Record.dismissal(id)] and store.Store.state(_, id) returned _
    }
  }

  claim store.Store.seal never called

  // Whatever its state, a bulletin that's found and looked up goes on to be dismissed.
  claim after store.Store.state returned _ { store.Store.append called }

  var opened = store.open(folder, :writing, about: name_or_id)
  id = find(opened, name_or_id)
  _ = opened.state(id)  // This reports a sealed file that's damaged, and fails on one that's bad.
  opened.append([:dismissal(id)])
  report.add("dismissed {id.text()}\n")
}

fn find(opened: Store, name_or_id: Str) -> Id {
  match opened.ids().filter(id => id.is_called(name_or_id)) {
    [id] => id
    [] => fail Refusal { message: "no bulletin is called {name_or_id}" }
    several => {
      choices = several.map(id => id.text()).join(", ")
      fail Refusal { message: "{name_or_id} could be any of {choices}" }
    }
  }
}
