import test_tabs { BrowserTab, becomes_true, css, open_blank_tab, open_tab, wait }
import ./log/files { LogFile }
import ./rules/archive { Archive, Chat }
import ./rules/fingerprints { Fingerprints }
import ./rules/links { Correction }
import ./rules/marks { Choice, Marks }
import ./rules/notebook { Notebook }
import ./rules/notes { Note }
import ./rules/saving { AlreadySo, Change }

// The page tests' answers are worked out by hand from this log. It has five conversations:
//   the modem    0, 2, 4, 6   Ana's question is answered after 3 minutes, and Cy's after 30 seconds
//   the printer  1, 3, 5      Bo's question is answered after 10 minutes
//   the ladder   7            nobody answers
//   the switch   8, 9         Di only talks to herself, so nobody answers
//   the scanner  10, 11       answered 15 hours later
pub const club: List<Text> = [
  "[2019-03-04 21:00:00] <Ana> does anyone have a spare módem?",
  "[2019-03-04 21:01:00] <Bo> anyone know why the printer jams?",
  "[2019-03-04 21:03:00] <Cy> Ana: I have one, is 56k enough?",
  "[2019-03-04 21:03:10] <Bo> the printer is an  Epson",
  "[2019-03-04 21:03:30] <Ana> Cy: plenty, gracias",
  "[2019-03-04 21:11:00] <Di> Ana: «why the printer jams» clean the roller\n  with a damp cloth",
  "[2019-03-04 21:12:30] <Cy> > plenty, gracias <- come by at six",
  "[2019-03-05 18:00:00] <Eva> hello, who has a long ladder?",
  "[2019-04-10 20:00:00] <Di> anyone selling a switch?",
  "[2019-04-10 20:01:00] <Di> an eight port switch would do",
  "[2019-06-01 19:00:00] <Bo> does anybody own a scanner?",
  "[2019-06-02 10:00:00] <Ana> Bo: the library lends a scanner",
]

// The tests of marks start from this log. 1 and 2 reply to 0, 3 to 2, and 4 to 3. The questions are
// 0, whose first reply is no help, 3, and 5, whose answer the page doesn't link to it.
pub const beeps: List<Text> = [
  "[2019-03-04 20:00] <Pepe> la pc da 3 pitidos, que puede ser?",
  "[2019-03-04 20:01] <Yas> Pepe: ño",
  "[2019-03-04 20:03] <Chino> Pepe: eso es la ram",
  "[2019-03-04 20:06] <Pepe> Chino: y que hago?",
  "[2019-03-04 20:12] <Chino> Pepe: limpiala con una goma",
  "[2019-03-04 22:20] <Lisa> quien tiene el driver de la epson",
  "[2019-03-06 11:20] <Mayito> lo puse en el ftp del club",
]

// An answer to Lisa that comes last in the log, but is dated before her question.
pub const misdated_answer: Text = "[2019-03-04 09:00] <Roly> yo lo tengo"

pub const cable: List<Text> = ["[21:00] <Fe> quien tiene un cable de red?", "[21:01] <Gus> Fe: yo"]

// The tests of thanks start from this log. 1 and 2 reply to 0, 3 to 2, and 5 and 6 to 4. The
// questions are 0 and 4, and the first reply to each is no help.
pub const grateful: List<Text> = [
  "[2019-03-04 20:00] <Pepe> la pc da 3 pitidos, que puede ser?",
  "[2019-03-04 20:01] <Yas> Pepe: ño",
  "[2019-03-04 20:03] <Chino> Pepe: limpia la ram con una goma",
  "[2019-03-04 20:30] <Pepe> Chino: arrancó, gracias",
  "[2019-03-04 22:20] <Lisa> quien tiene el driver de la epson",
  "[2019-03-04 22:22] <Roly> Lisa: yo no",
  "[2019-03-04 22:41] <Mayito> Lisa: está en el ftp del club",
]

// Two copies of one evening, each with lines that the other lacks.
pub const one_copy: List<Text> = [
  "[2019-03-04 21:15] <Ana> alguien tiene un cable?",
  "[2019-03-04 21:16] <Bo> ok",
  "[2019-03-04 21:16] <Bo> ok",
  "[2019-03-04 21:30] <Cy> Ana: yo tengo",
]

pub const other_copy: List<Text> = [
  "[2019-03-04 21:16] <Bo> ok",
  "[2019-03-04 21:16] <Bo> ok",
  "[2019-03-04 21:20] <Di> buenas",
  "[2019-03-04 21:30] <Cy> Ana: yo tengo",
  "[2019-03-04 21:31] <Ana> Cy: gracias",
]

// Three hundred questions, on the first 25 days of each month of 2019.
pub fn long_log() -> List<Text> {
  List.filled_by(300, n => "2019-{1 + n / 25}-{1 + n % 25} 20:00 <P{n % 7}> anyone got part {n}?")
}

// What the page shows of these lines, with corrections and marks that are given by message.
pub fn archive_of(
  log: [Text],
  corrections: List<(Int, Correction)> = [],
  answers: List<(Int, Choice)> = [],
  is_question: List<(Int, Bool)> = [],
) -> Archive {
  marked = Marks { is_question: Map.of_pairs(is_question), answers: Map.of_pairs(answers) }
  Archive(Frozen.of(Chat.read([log.join("\n")])), Map.of_pairs(corrections), marked: marked)
}

// A log that's opened from the texts of these files, with its fingerprints.
pub fn prints_of(texts: [Text]) -> Frozen<Fingerprints> {
  Frozen.of(Fingerprints(Frozen.of(Chat.read(texts))))
}

// Makes a change as the page does. It's none if the log shows all of these notes already.
pub fn make_change(wanted: [Note], edit saved: Notebook, prints: Frozen<Fingerprints>) -> Change? {
  saving.make(wanted, edit saved, prints) catch AlreadySo(_) { return none }
}

// What a member passes on from a log, once it has been written to a file and read back.
pub fn passed_on(saved: Notebook, prints: Fingerprints) -> Notebook {
  notebook.from_file(saved.respelled(prints).file_about(prints)) else panic("unreadable")
}

// What the page shows of a log, with this notebook saved.
pub fn archive_with(saved: Notebook, prints: Fingerprints) -> Archive {
  shown = saved.respelled(prints)
  Archive(prints.chat, shown.corrections(prints), marked: shown.marks(prints))
}

pub fn settle(tab: BrowserTab) {
  expect becomes_true(20s, () => tab.is_visible(css("#strip")))
  wait(1s)
}

// Opens the page as if this log had been kept from an earlier visit, which skips the long sample.
pub fn open_with(
  log: [Text],
  width: Int = 1400,
  height: Int = 900,
  has_touch: Bool = false,
  browser: Str = "tab",
) -> BrowserTab {
  tab = open_blank_tab(browser: browser)
  tab.resize(width, height)
  tab.set_reduced_motion(true)
  if has_touch { tab.add_touch_screen() }
  tab.visit("/")
  tab.store_file("untangle.log", log.join("\n").bytes)
  visit_again(tab)
  tab
}

// Another tab of the same browser, which has the same log and corrections.
pub fn open_second_tab() -> BrowserTab {
  tab = open_tab("/")
  tab.resize(1400, 900)
  settle(tab)
  tab
}

pub fn visit_again(tab: BrowserTab) {
  tab.reload()
  settle(tab)
}

// Opens what the "Open a log" dialog holds.
pub fn untangle(tab: BrowserTab) {
  tab.click("Untangle")
  settle(tab)
}

pub fn paste_log(tab: BrowserTab, log: [Text]) {
  tab.paste(css("#strip"), log.join("\n"))
  untangle(tab)
}

pub fn as_files(a: [Text], b: [Text]) -> List<LogFile> {
  [LogFile { name: "a.log", text: a.join("\n") }, LogFile { name: "b.log", text: b.join("\n") }]
}

// Drops files on the page, and waits until the dialog has read them.
pub fn drop_logs(tab: BrowserTab, logs: [LogFile]) {
  for log in logs { tab.add_file(log.name, "text/plain", log.text.bytes) }
  tab.drop_files(css("#strip"), logs.map(log => log.name[..]))
  name = if logs is [only] { only.name } else { "{logs.size} files" }
  expect becomes_true(5s, () => tab.is_visible(name))
}

// Opens files in place of the log, and zooms in to their lines.
pub fn open_files(tab: BrowserTab, logs: [LogFile]) {
  drop_logs(tab, logs)
  untangle(tab)
  zoom(tab, "Lines")
}

// The figures in the panel, which are the selected conversation's, or else the whole log's.
pub fn figures(tab: BrowserTab) -> List<Text> { tab.texts(css(".figures dd")) }

// Clicks a button that saves a file, and returns that file's text.
pub fn save_with(tab: BrowserTab, button: Str) -> Text {
  count = tab.downloads().size
  tab.click(button)
  wait(1s)
  tab.downloads()[count].text()
}

// Selects a conversation by some words of its label.
pub fn select(tab: BrowserTab, words: Str) { tab.click(css(".label", showing: words)) }

pub fn open_lines(log: [Text], browser: Str = "tab") -> BrowserTab {
  tab = open_with(log, browser: browser)
  zoom(tab, "Lines")
  tab
}

// Clicks a button beside the line that has these words.
fn click_beside(tab: BrowserTab, words: Str, button: Str) {
  row = tab.texts(css(".words")).find_where(text => text.contains(words)) else panic("no such line")
  tab.click(css(".place:nth-child({row + 1} of .place) {button}"))
}

pub fn edit_link(tab: BrowserTab, words: Str) { click_beside(tab, words, ".link-chip") }

pub fn edit_marks(tab: BrowserTab, words: Str) { click_beside(tab, words, ".flag") }

pub fn choose(tab: BrowserTab, question_words: Str, answer_words: Str) {
  edit_marks(tab, question_words)
  tab.click(css(".candidate", showing: answer_words))
}

pub fn relink(tab: BrowserTab, words: Str, parent_words: Str) {
  edit_link(tab, words)
  tab.click(css(".candidate", showing: parent_words))
}

pub fn start_conversation(tab: BrowserTab, words: Str) {
  edit_link(tab, words)
  tab.click("It starts a conversation")
}

// Clicks a button in the dialog of a line's flag.
pub fn mark(tab: BrowserTab, words: Str, button: Str) {
  edit_marks(tab, words)
  tab.click(button)
}

// What each row says, while Corrections is open.
pub fn listed(tab: BrowserTab) -> List<Text> { tab.texts(css("dialog li small")) }

// Removes the first row of Corrections that has these words.
pub fn remove_row(tab: BrowserTab, words: Str) {
  rows = tab.texts(css("dialog li .corrected"))
  row = rows.find_where(text => text.contains(words)) else panic("no such row")
  tab.click(css("dialog li:nth-child({row + 1} of li:has(.corrected)) .ghost"))
}

// Returns the file's text, and leaves Corrections open.
pub fn save_corrections(tab: BrowserTab) -> Text {
  tab.click("Corrections")
  save_with(tab, "Save to a file")
}

// Returns what the page says about the file, and leaves Corrections open.
pub fn add_corrections(tab: BrowserTab, file: Str) -> Text {
  tab.add_file("corrections.json", "application/json", file.bytes)
  tab.drop_files(css("#strip"), ["corrections.json"])
  expect becomes_true(5s, () => tab.is_visible("Save to a file"))
  tab.texts(css("dialog > p[role=status]"))[0]
}

pub fn zoom(tab: BrowserTab, level: Str) {
  tab.click(level)
  wait(100ms)
}
