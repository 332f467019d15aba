import test_tabs { css, open_tab, role }
import ../helpers {
  add_people, fill, line_names, open_own_day, press_keys, respell, sample_totals, totals,
}

with test_tabs

test "pickers are added once each, even if the last name was never ended" {
  tab = open_tab("/")
  add_people(tab, "Add pickers", "Kai, ana ruiz, Noor")
  expect line_names(tab)[11..] == ["Sione Tui", "Kai", "Noor"]
}

test "a new team takes over its members' blank lines, and shares its bins" {
  tab = open_tab("/")
  add_people(tab, "Add pickers", "Kai, Noor")
  add_people(tab, "Add a pair or team", "kai, noor")
  expect line_names(tab)[12..] == ["Pair", "Kai", "Noor"]
  fill(tab, "Kai & Noor, bins in Honeycrisp", "4")
  fill(tab, "Kai, team hours in Honeycrisp", "1.5")
  fill(tab, "Noor, team hours in Honeycrisp", ":30")
  expect tab.texts(css(".tally tbody tr"))[13..] == ["Kai 3 3 1:30 $126.00", "Noor 1 1 0:30 $42.00"]
}

test "a team of one, or a list of nobody, is refused" {
  (button, names, message) = each(
    ("Add a pair or team", "Kai, KAI", "A team needs at least two people."),
    ("Add pickers", " ", "Type at least one name."),
  )

  tab = open_tab("/")
  add_people(tab, button, names)
  expect tab.has_text(role(:dialog), message) and line_names(tab).size == 12
}

test "taking someone off a team warns of the hours that they'll lose" {
  tab = open_tab("/")
  tab.click("Luis Ortega & Marta Ortega")
  tab.click("Change the team")
  expect not tab.is_visible(css("dialog .warning"))
  tab.click("Remove: Marta Ortega")
  expect tab.has_text(css("dialog .warning"), "Marta Ortega will lose the 7:30 hours")
  tab.click("Save")
  expect tab.value("Luis Ortega, bins in Gala North") == "11"
  expect line_names(tab).last() == "Marta Ortega"
}

test "a picker is renamed on all of their lines, but not to someone else's name" {
  tab = open_tab("/")
  tab.click("Sione Tui, in a team")
  tab.click("Rename")
  tab.type("Name", "mei lin")
  tab.click("Save")
  expect tab.is_visible("Each picker needs a name of their own.")
  tab.type("Name", "Sione Tuʻi")
  tab.press("enter")
  expect line_names(tab).count(name => name == "Sione Tuʻi") == 2 and totals(tab) == sample_totals
}

test "a line with work on it is removed only after a warning" {
  tab = open_tab("/")
  for answer in ["Cancel", "Remove"] {
    expect totals(tab) == sample_totals
    tab.click("Devon Clarke")
    tab.click("Remove the line")
    tab.click(answer)
  }

  expect totals(tab).ends_with(" 44 62:00 $8.16 $1,467.51")
}

test "Enter after a name adds that picker, and not one whose name has it inside" {
  tab = open_own_day()
  add_people(tab, "Add pickers", "Juliana, Ana,")
  tab.click("Add a pair or team")
  for name in ["Kai", "Ana"] {
    tab.type("Names", name)
    tab.press("enter")
  }

  tab.click("Add")
  expect line_names(tab) == ["Kai", "Noor", "Juliana", "Pair", "Kai", "Ana"]
}

test "Enter after the last comma adds nobody else" {
  tab = open_own_day()
  tab.click("Add a pair or team")
  tab.type("Names", "Yan, Zed,")
  tab.press("enter")
  expect line_names(tab) == ["Kai", "Noor", "Pair", "Yan", "Zed"]
}

// Each is part of another, or differs from one only by an accent.
table Namesake | spelling: Str {
  juliana      | "Juliana"
  ana          | "Ana"
  ana_ruiz     | "Ana Ruiz"
  ramon_accent | "Ramón"
  ramon        | "Ramon"
}

type Ending = enter | comma
type Namesakes = List<Namesake> where it.size <= 4
type Entries = List<(Namesake, Ending)> where 1 <= it.size <= 4

test "a team has just those whose names were typed, whoever else is known" (
  known: Namesakes,
  entries: Entries,
) {
  set_time_limit(120s)
  tab = open_tab("/")
  tab.click("Add pickers")
  tab.paste("Names", (["Kai", "Noor"] + known.map(it => copy it.spelling)).join("\n"))
  tab.press("enter")
  tab.click("Add a pair or team")
  tab.type("Names", "Yan,")
  for (who, ending) in entries {
    tab.type("Names", who.spelling)
    tab.press(if ending == :enter { "enter" } else { "," })
  }

  tab.press("enter")
  team: List<Text> = ["Yan"] + Set.of(entries.map(((who, _)) => copy who.spelling)).keys()
  expect tab.count(css("dialog")) == 0
  expect tab.texts(css("[data-role=member] .line-name"))[5..] == team
}

test "a known picker can be chosen from the list" {
  tab = open_own_day()
  tab.click("Add a pair or team")
  if each(true, false) { tab.click("Names") } else { tab.press("down") }
  expect tab.texts(role(:option)) == ["Kai", "Noor"]
  tab.click(role(:option, "Kai"))
  tab.type("Names", "no")
  expect tab.texts(role(:option)) == ["no", "Noor"]
  press_keys(tab, "down enter enter")
  expect line_names(tab) == ["Kai", "Pair", "Kai", "Noor"]
}

test "a saved day with two spellings is pointed out, and renaming pays them as one" {
  tab = open_own_day()
  respell(tab, "Noor", "kai")
  tab.paste("Kai, bins in Gala", "1\t2\n1\t2")
  expect tab.count(css(".doubts"), showing: "“Kai” and “kai” look like one picker") == 1
  tab.click("kai")
  tab.click("Rename")
  tab.type("Name", "Kai")
  tab.click("Save")

  // Four hours earn a break, which two hours twice didn't.
  expect totals(tab) == "2 4:00 2 4:00 $12.00 $75.00" and tab.count(css(".doubts")) == 0
}

test "saving a line as it is keeps the hours that are under a second spelling" {
  tab = open_own_day()
  respell(tab, "Noor", "kai")
  fill(tab, "kai, hours in Gala", "2")
  tab.click("kai")
  tab.click("Share with a partner")
  tab.click("Save")
  expect totals(tab).starts_with("6 10:00 ")
}

test "a name that's pasted with a no-break space is the picker who's already there" {
  tab = open_tab("/")
  tab.click("Add pickers")
  tab.paste("Names", "Mei\u{a0}Lin\nKai\n")
  tab.press("enter")
  expect line_names(tab)[11..] == ["Sione Tui", "Kai"]
}

test "taking someone off a team that has no hours yet warns of the bins that they'll lose" {
  tab = open_own_day()
  add_people(tab, "Add a pair or team", "Yan, Zed,")
  fill(tab, "Yan & Zed, bins in Gala", "4")
  tab.click("Yan & Zed")
  tab.click("Change the team")
  tab.click("Remove: Zed")
  expect tab.texts(css("dialog .warning")) == ["Zed will lose their share of this line's bins."]
}

test "the team form warns of just those who'd lose pay" {
  set_time_limit(120s)
  (bins, yan_hours, zed_hours) = (each("", "4"), each("", "2"), each("", "3"))
  leaver = each("Yan", "Zed")
  tab = open_own_day()
  add_people(tab, "Add a pair or team", "Yan, Zed,")
  tab.paste("Yan & Zed, bins in Gala", "{bins}\t\n\t{yan_hours}\n\t{zed_hours}")
  was_paid =
    tab.texts(css("[data-role=member]", showing: leaver)).any(row => not row.ends_with("$0.00"))
  tab.click("Yan & Zed")
  tab.click("Change the team")
  tab.click("Remove: {leaver}")
  warned = tab.texts(css("dialog .warning")).map(text => copy text.cut(' ').0)
  expect warned.join(" ") == if was_paid { leaver } else { "" }
}

test "the team form warns if it's about to drop one of two spellings" {
  tab = open_own_day()
  tab.click("Kai")
  tab.click("Share with a partner")
  tab.type("Names", "Noor,")
  tab.click("Save")
  fill(tab, "Noor, team hours in Gala", "2")
  respell(tab, "Noor", "kai")
  tab.click("Kai & kai")
  tab.click("Change the team")
  expect tab.count(css("dialog .warning"), showing: "kai will lose the 2:00 hours") == 1
}

// Returns the lines that pasting this adds to the sample day.
fn lines_from_paste(button: Str, clipboard: Str) -> List<Text> {
  tab = open_tab("/")
  tab.click(button)
  tab.paste("Names", clipboard)
  tab.click("Add")
  copy line_names(tab)[12..]
}

test "a pasted list is one person to a line" {
  crew = "Ruiz, Ana\nRuiz, Luis\nVega, Ana"
  expect lines_from_paste("Add pickers", crew) == ["Ruiz, Ana", "Ruiz, Luis", "Vega, Ana"]
  expect lines_from_paste("Add a pair or team", crew)
    == ["Team of 3", "Ruiz, Ana", "Ruiz, Luis", "Vega, Ana"]
  expect lines_from_paste("Add pickers", "Lin\tMei\nTui\tSione") == ["Lin Mei", "Tui Sione"]
}

test "one pasted line is still split at its commas" {
  clipboard = each("", " \t\n") + "Ana, Luis, Mei" + each("", "\n", "\r\n\u{a0}\r\n")
  expect lines_from_paste("Add pickers", clipboard) == ["Ana", "Luis", "Mei"]
}

test "whatever is inside a list's lines or between them, each line is one picker" {
  set_time_limit(120s)
  (inside, kept) = each((", ", ", "), (";", ";"), ("\t", " "), (",\t\t", ", "), (" \"", " \""))
  between = each("\n", "\r\n", "\r", "\t\n \n")
  people = [("Ruiz", "Ana"), ("Ruiz", "Luis"), ("Vega", "Ana")][..each(2, 3)]
  clipboard = people.map(((last, first)) => "{last}{inside}{first}").join(between)
  expect lines_from_paste("Add pickers", clipboard)
    == people.map(((last, first)) => "{last}{kept}{first}")
}

test "a pasted list joins the names that are there, and adds nobody twice" {
  tab = open_own_day()
  tab.click("Kai")
  tab.click("Share with a partner")
  tab.type("Names", each("Yan,", "Yan"))
  tab.paste("Names", "Ruiz, Ana\nkai\nRuiz, Ana\n")
  tab.click("Save")
  expect line_names(tab)[0] == "Team of 3" and totals(tab).starts_with("6 8:00 ")
  expect line_names(tab)[1..4].sorted() == ["Kai", "Ruiz, Ana", "Yan"]
}

test "a pasted name that's opened and left as it is stays one name" {
  tab = open_own_day()
  tab.click("Add pickers")
  tab.paste("Names", "Ruiz, Ana\nVega, Ana")
  tab.press("backspace")
  expect tab.value("Names") == "Vega, Ana"
  if each(false, true) { tab.press("enter") }
  tab.click("Add")
  expect line_names(tab)[2..] == ["Ruiz, Ana", "Vega, Ana"]
}

test "a pasted list replaces typing that's selected" {
  tab = open_own_day()
  tab.click("Add pickers")
  tab.type("Names", "Yan")
  tab.press("ctrl+a")
  tab.paste("Names", "Ruiz, Ana\nVega, Ana")
  tab.click("Add")
  expect line_names(tab)[2..] == ["Ruiz, Ana", "Vega, Ana"]
}

test "Enter after a pasted list adds nobody else, however the suggestions were opened" {
  tab = open_own_day()
  tab.click("Add a pair or team")
  if each(true, false) { tab.click("Names") } else { tab.press("down") }
  tab.paste("Names", each("Yan\nZed", "Yan, Zed"))
  for _ in 0..2 {
    if tab.is_visible("Names") { tab.press("enter") }
  }

  expect line_names(tab) == ["Kai", "Noor", "Pair", "Yan", "Zed"]
}

test "a name with another kind of apostrophe adds no second picker, but one with none does" {
  tab = open_own_day()
  add_people(tab, "Add pickers", "Tu'i,")
  apostrophe = each("\u{60}", "\u{b4}", "\u{2bb}", "\u{2bc}", "\u{2018}", "\u{2019}")
  add_people(tab, "Add pickers", "Tu{apostrophe}i,")
  add_people(tab, "Add pickers", "Tui,")
  expect line_names(tab) == ["Kai", "Noor", "Tu'i", "Tui"]
}
