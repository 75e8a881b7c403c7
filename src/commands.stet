// What each command does with the store. They return their output and leave main to print it, so
// that a slow reader never holds the store's lock.
import ./identity { Id }
import ./pieces { Piece }
import ./repeats
import ./request as planning { MaxRanges }
import ./sections
import ./spans
import ./store { Cleaning, State, Store }

// The store works, but can't do what was asked.
pub data Refusal { message: Text }

// A smaller log is quick to read, and isn't worth cleaning unasked.
const min_size_to_clean = 1 << 20

// Adds to `report` as it goes, so that what was done is still told if a later step fails.
pub fn receive(folder: Path, take heard: List<Piece>, edit report: Text) {
  // Pieces are reported only once they're in the log.
  claim report == old report or store.Store.append returned _
  claim before store.Store.append(_, logged) { logged == old heard }
  claim before store.Store.seal_finished { store.Store.append returned _ }
  claim if succeeds { store.Store.seal_finished returned _ }

  count = heard.size
  store.create_if_missing(folder)
  var opened = store.open(folder, :writing)
  opened.append(heard)
  report.add("logged {count.with_noun("piece", "pieces")}\n")
  opened.seal_finished(id => report.add("sealed {id.text()}\n"))
  if opened.clean_if_due(min_size_to_clean) is some(cleaning) { report.add(describe(cleaning)) }
}

pub fn clean(folder: Path, edit report: Text) {
  var opened = store.open(folder, :writing)
  opened.seal_finished(id => report.add("sealed {id.text()}\n"))
  report.add(describe(opened.clean()))
}

fn describe(cleaning: Cleaning) -> Text {
  "cleaned the log from {cleaning.before} to {cleaning.after} bytes\n"
}

pub fn list(folder: Path) -> Text {
  opened = store.open(folder, :reading)
  opened.ids().map(id => "{id.text()} {summary(opened.state(id))}\n").join("")
}

fn summary(state: State) -> Text {
  :unsealed(bulletin) = state else return "sealed"
  disputed = repeats.disputed_spans(sections.of(bulletin.pieces)).sum(span => span.size())
  word = if bulletin.holes.is_empty() { "unverified" } else { "partial" }
  "{word}, {bulletin.missing_size()} missing, {disputed} disputed"
}

pub fn show(folder: Path, name_or_id: Str) -> Text {
  opened = store.open(folder, :reading)
  id = find(opened, name_or_id)
  state = opened.state(id)
  var text = "{id.text()} {summary(state)}\n"
  :unsealed(bulletin) = state else return text

  disputed = repeats.disputed_spans(sections.of(bulletin.pieces))
  if not bulletin.holes.is_empty() { text.add("missing {spans.format(bulletin.holes)}\n") }
  if not disputed.is_empty() { text.add("disputed {spans.format(disputed)}\n") }

  var piece_counts = Map<Text, Int>()
  for piece in bulletin.pieces { piece_counts.get_or_insert(piece.relay, 0) += piece.times }
  for relay in piece_counts.keys().sorted() {
    text.add("from {relay}: {piece_counts[relay].with_noun("piece", "pieces")}\n")
  }

  text
}

// A line for the named bulletin, or for each one, unless it's sealed.
pub fn request(folder: Path, name_or_id: Str?, max_ranges: MaxRanges) -> Text {
  claim before repeats.request_for(_, allowed) { allowed == max_ranges }

  opened = store.open(folder, :reading)
  ids: List<Id> = if name_or_id is some(name) { [find(opened, name)] } else { opened.ids() }
  var text = ""
  for id in ids {
    if opened.state(id) is :unsealed(bulletin) {
      text.add("{id.text()} {spans.format(repeats.request_for(bulletin, max_ranges))}\n")
    }
  }

  text
}

pub fn read(folder: Path, name_or_id: Str) -> List<u8> {
  opened = store.open(folder, :reading)
  id = find(opened, name_or_id)
  :sealed(verified) = opened.state(id) else fail Refusal { message: "{id.text()} isn't sealed" }
  verified.content
}

fn find(opened: Store, name_or_id: Str) -> Id {
  named = identity.parse(name_or_id)
  match opened.ids().filter(id => id.name == name_or_id or id == named) {
    [id] => id
    [] => fail Refusal { message: "no bulletin is called {name_or_id}" }
    several => {
      choices = several.map(id => id.text()).join(", ")
      fail Refusal { message: "{name_or_id} could be any of {choices}" }
    }
  }
}
