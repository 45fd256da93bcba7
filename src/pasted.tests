// What's saved of the cells that are pasted from a spreadsheet. Pasting prices after a correction
// is in open_forms.tests.
import test_tabs { BrowserTab, css }
import server/scenarios { TestClient, wait }
import ../share/job { Job, Line, Unit, Work }
import ./drafting
import ./main { play }
import ./plan { PlannedLine }
import ./sample_jobs { describe_line, mill_road }
import ./scenes { own_prices, published, seal }
import ./screens { table_rows, type_prices, type_range }
import ./tenders
import ./users { joined, officer, open_in }

with scenarios, test_tabs

// An officer's editor, with the tender that it's for.
data Editor { olga: TestClient, id: Text, tab: BrowserTab }

fn draft_editor(language: Str = "en-US", lines: List<Line> = []) -> Editor {
  olga = officer()
  id = olga.send(Server.drafting.start(Job { title: "Mill Road", lines }))
  Editor { tab: open_in(language, "olga", "/tenders/{id}/edit"), olga, id }
}

fn Editor.paste(self, rows: Str) {
  @tab.click("Paste from a spreadsheet")
  @tab.paste(css("dialog textarea"), rows)
  @tab.click("Add these lines")
}

// Returns the lines that the draft has afterward.
fn Editor.save(self) -> List<PlannedLine> {
  @tab.click("Save")
  @olga.send(Server.drafting.job_to_edit(@id)).lines
}

// Returns the first line's work and unit, as builders would be sent them.
fn Editor.saved_words(self) -> (Text, Text) {
  line = copy @olga.send(Server.tenders.one(@id)).job.lines[0]
  (line.work, line.unit)
}

// ## Lines

test "lines are pasted from a spreadsheet, and one that doesn't fit is pointed out" {
  play(() => {
    editor = draft_editor()
    editor.paste("Slates\t1,250.5\tm²\n\nGutters\tsome\tm\n")
    tab = editor.tab
    tab.click("Save")
    expect tab.count(css(".field-error")) == 1 and tab.value("Quantity 2") == "some"
    tab.type("Quantity 2", "48")
    tab.click("Save")
    expect table_rows(tab, ".lines") == [
      "1 Slates | Measured | 1,250.5 m² | 937.88 to 1,563.12 m² assumed",
      "2 Gutters | Measured | 48 m | 36 to 60 m assumed",
    ]
  })
}

test "a pasted row may have a kind and a range" {
  play(() => {
    editor = draft_editor()
    editor.paste(
      "Rock\t10\tm³\tmeasured\t5\t40\nPipe\t80\tm\nSetup\t1\tjob\t Lump Sum\nHydrants\t5\teach\tCOUNTED\t\t\nDigging\t1,000\tm³\t\t950\t1,100\n"
    )
    expect editor.save().map(describe_line) == [
      "Rock, 10.00, m³, Measured, 5.00 to 40.00",
      "Pipe, 80.00, m, Measured, no range",
      "Setup, 1.00, job, Lump sum, no range",
      "Hydrants, 5.00, each, Counted, no range",
      "Digging, 1000.00, m³, Measured, 950.00 to 1100.00",
    ]
  })
}

test "a pasted kind that isn't one is pointed out, and not taken for measured" {
  play(() => {
    editor = draft_editor()
    editor.paste("Hydrants\t5\teach\t{each("whole", "?")}")
    expect editor.save().is_empty() and editor.tab.count(css(".field-error")) == 1
    editor.tab.type("Kind 1", "Counted")
    expect editor.save()[0].kind is :counted
  })
}

test "a pasted job with too many lines isn't saved" {
  play(() => {
    editor = draft_editor()
    editor.paste("Pier\t1\teach\n".repeat(301))
    expect editor.save().is_empty()
    expect editor.tab.screen().contains("A job can have up to 300 different lines.")
  })
}

// ## Prices

test "a column of prices is pasted down the lines, unless it's too long" {
  play(() => {
    (id, ann) = (published(officer()), joined("ann"))
    tab = ann.open_tab("/tenders/{id}/bid")
    column = "$18.00\n\n118.35\n$2,400.00\n"
    tab.paste("Price 2", column)
    expect tab.is_visible("That's more prices than there are lines from here down.")
    tab.paste("Price 1", column)
    tab.click("Seal my bid")
    tab.click("Seal it anyway")
    expect own_prices(ann, id) == [18, none, 118.35, 2400]
  })
}

test "a price that's typed with a dollar sign is taken as a pasted one is" {
  play(() => {
    (id, ann) = (published(officer()), joined("ann"))
    tab = ann.open_tab("/tenders/{id}/bid")
    type_prices(tab, ["$1,014.50", " $ 0 ", "$2", "$"])
    expect tab.value("Price 1") == "$1,014.50" and tab.value("Price 4") == "$"
    expect tab.texts(css(".bid-total")) == ["1 line still to price"]
    tab.type("Price 4", "$3")
    if each(false, true) {
      wait(2s)
      tab.reload()
    }

    expect tab.texts(css(".bid-total")) == ["Your total $1,218,099.00"]
    tab.click("Seal my bid")
    expect own_prices(ann, id) == [1014.50, 0, 2, 3]
  })
}

// ## Commas

test "in German, a pasted quantity of 12,500 is refused in its field, and so is a highest of 1,250" {
  play(() => {
    editor = draft_editor(language: "de")
    (row, field, cell) = each(
      ("Rock\t12,500\tm³", "Quantity 1", "12,500"),
      ("Rock\t10\tm³\t\t5\t1,250", "Highest 1", "1,250"),
    )

    editor.paste(row)
    expect editor.save().is_empty()
    expect editor.tab.value(field) == cell and editor.tab.is_focused(field)
    expect editor.tab.count(css(".field-error")) == 1
  })
}

test "a pasted 12,5 is twelve and a half in German, and 12,500 is still 12500 in English" {
  play(() => {
    is_german = each(true, false)
    editor = draft_editor(language: if is_german { "de" } else { "en-US" })
    editor.paste(if is_german { "Rock\t12,5\tm³" } else { "Rock\t12,500\tm³" })
    expect editor.save().map(line => line.quantity.units)
      == [if is_german { 12_50 } else { 12_500_00 }]
  })
}

test "in German, a pasted price of 1,250 is refused, and those that can only be one number aren't" {
  play(() => {
    (id, ash) = (published(officer(), job: mill_road()), joined("Ash"))
    tab = open_in("de", "Ash", "/tenders/{id}/bid")
    tab.paste("Price 1", "12,5\n1,250\n1,014.50\n40")
    if each(false, true) {
      wait(2s)
      tab.reload()
    }

    tab.click("Seal my bid")
    expect tab.value("Price 2") == "1,250" and tab.is_focused("Price 2")
    expect tab.count(css(".field-error")) == 1 and own_prices(ash, id) == [none, none, none, none]

    tab.paste("Price 3", "1,250,000\n1,250.")
    expect tab.texts(css(".amount"))[2..] == ["$125,000,000.00", "$7,500.00"]
    tab.paste("Price 1", "12,5\n$1,250\n1,014.50\n40")
    expect tab.texts(css(".bid-total")) == ["Your total $126,690.00"]
    tab.click("Seal my bid")
    expect own_prices(ash, id) == [12.5, 1250, 1014.5, 40]
  })
}

// The browser's region counts too, and not just its language.
table Language | tag: Str | has_decimal_comma: Bool {
  american     | "en-US"  | false
  german       | "de"     | true
  swiss        | "de-CH"  | false
  french       | "fr"     | true
  mexican      | "es-MX"  | false
  brazilian    | "pt-BR"  | true
}

type Whole = Int where 1 <= it <= 1_200
type Digits = Int where 0 <= it <= 999
type Places = Int where 1 <= it <= 3

// Returns a number with one comma, and the hundredths that it stands for, or none if it's refused.
fn with_comma(language: Language, whole: Whole, digits: Digits, places: Places) -> (Text, Int?) {
  after = digits % 10.pow(places)
  cell = "{whole},{after.zero_pad(places)}"
  match (language.has_decimal_comma, places) {
    (true, 1 | 2) => (cell, whole * 100 + after * 10.pow(2 - places))
    (false, 3) if whole < 1_000 => (cell, (whole * 1_000 + after) * 100)
    else => (cell, none)
  }
}

test "a price with a comma is sealed or refused alike, whether it's typed or pasted" (
  language: Language,
  whole: Whole,
  digits: Digits,
  places: Places,
) {
  set_time_limit(5m)
  play(() => {
    (cell, meant) = with_comma(language, whole, digits, places)
    (id, ash) = (published(officer(), job: mill_road()), joined("Ash"))
    tab = open_in(language.tag, "Ash", "/tenders/{id}/bid")
    tab.paste("Price 1", "1\n{cell}\n3\n4")
    if each(false, true) { tab.type("Price 2", cell) }
    tab.click("Seal my bid")
    expect own_prices(ash, id)[1]?.units == meant
    if meant is none {
      expect tab.value("Price 2") == cell and tab.is_focused("Price 2")
    }
  })
}

test "a pasted quantity or range with a comma is saved or refused just as such a price is" (
  language: Language,
  whole: Whole,
  digits: Digits,
  places: Places,
) {
  set_time_limit(5m)
  play(() => {
    (cell, meant) = with_comma(language, whole, digits, places)
    editor = draft_editor(language: language.tag)
    editor.paste("Rock\t{cell}\tm³\t\t{cell}\t{cell}")
    saved = editor.save().first()
    expect [saved?.quantity.units, saved?.lowest?.units, saved?.highest?.units]
      == [meant, meant, meant]
    if meant is none {
      expect ["Quantity 1", "Lowest 1", "Highest 1"].all(field => editor.tab.value(field) == cell)
      expect editor.tab.count(css(".field-error")) == 3
    }
  })
}

// ## Line breaks

// Earlier releases saved a pasted break as it was.
fn broken_pipe() -> Line {
  Line { id: 1, work: "Pipe, class 3\n150 mm", quantity: 100, unit: "lin.\nm" }
}

test "a break in a pasted or a saved line is a space, and stays one when the line is edited" {
  play(() => {
    was_saved = each(false, true)
    editor = draft_editor(lines: if was_saved { [broken_pipe()] } else { [] })
    if not was_saved { editor.paste("\"Pipe, class 3\n150 mm\"\t100\t\"lin.\nm\"") }
    editor.tab.type("Work 1", editor.tab.value("Work 1") + " PVC")
    editor.tab.click("Save")
    expect editor.saved_words() == ("Pipe, class 3 150 mm PVC", "lin. m")
  })
}

test "a new range leaves a job with a break as it was saved, and isn't a correction" {
  play(() => {
    (olga, job) = (officer(), Job { title: "Mill Road", lines: [broken_pipe()] })
    id = published(olga, job: job)
    (screen, is_locked) = each(("ranges", true), ("ranges", false), ("edit", false))
    if is_locked { seal(joined("Ash"), id, [120]) }
    tab = olga.open_tab("/tenders/{id}/{screen}")
    type_range(tab, 1, 90, 150)
    tab.click("Save")
    expect tab.texts(css(".likely")) == ["90 to 150 lin. m"]
    notice = olga.send(Server.tenders.one(id))
    expect notice.job == job and notice.history.size == 1
  })
}

// What may come between two words, and how a field is to show it.
table Gap    | text: Str  | shown: Str {
  space      | " "        | " "
  spaces     | "  "       | "  "
  newline    | "\n"       | " "
  windows    | "\r\n"     | " "
  old_mac    | "\r"       | " "
  blank_line | "\n\n"     | " "
  padded     | " \n  "    | " "
  soft       | "\u{b}"    | " "
  separator  | "\u{2028}" | " "
}

type Gaps = List<Gap> where it.size <= 3
type Source = pasted | saved | copied

test "a line's words stay apart, and are saved as they're shown, wherever the line came from" (
  gaps: Gaps,
  source: Source,
) {
  set_time_limit(5m)
  play(() => {
    words = "3" + gaps.map(gap => "{gap.text}5").join("")
    shown = "3" + gaps.map(gap => "{gap.shown}5").join("")
    line = Line { id: 1, work: Work(words), quantity: 100, unit: Unit(words) }
    var editor = draft_editor(lines: if source is :pasted { [] } else { [line] })
    if source is :pasted { editor.paste("\"{words}\"\t100\t\"{words}\"") }
    if source is :copied {
      editor.id = editor.olga.send(Server.drafting.start_from(editor.id))
      editor.tab.visit("/tenders/{editor.id}/edit")
    }

    expect editor.tab.value("Work 1") == shown and editor.tab.value("Unit 1") == shown
    editor.tab.type("Quantity 1", "90")
    editor.tab.click("Save")
    expect editor.saved_words() == (shown, shown)
  })
}
