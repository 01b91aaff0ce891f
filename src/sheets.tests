// Runs the command with --queries. The sheets are made in src/report.stet and written by main.
import server/scenarios { CommandResult, read_file, run_command, write_file }
import ./helpers { few_words_file, no_words_file }
import ./main { refusal, with_tool }

const quota_en = """
  Article 1|1.|The quota is 1,500 tonnes.
  Article 2|1.|The season opens on 1 May 2027.
  Article 3|1.|Each Party keeps a register.
  Article 4|1.|Reports are due in 30 days. They are kept for 12 years.

  """

const quota_fr = """
  Article 1|1.|Le quota est de 1 600 tonnes.
  Article 2|1.|La campagne ouvre le 1 mai 2027.
  Article 3|1.|Chaque Partie tient un registre.
  Article 4|1.|Les rapports sont dus sous 30 jours.
  Article 4||Ils sont gardés 12 ans.

  """

const quota_de = """
  Artikel 1|1.|Die Quote beträgt 1.500 Tonnen.
  Artikel 2|1.|Die Saison beginnt am 1. März 2027.
  Artikel 4|1.|Berichte sind in 30 Tagen fällig. Sie bleiben 12 Jahre.

  """

const stale_sheet = "row 9: split in fr\n"

fn write_records(name: Str, records: Str) { write_file(name, records.replace("|", "\t")) }

// Three versions, and a folder that's left from an earlier round.
fn with_queries(scene: fn()) {
  with_tool(() => {
    write_file("c.json", no_words_file)
    write_records("en.tsv", quota_en)
    write_records("fr.tsv", quota_fr)
    write_records("de.tsv", quota_de)
    write_file("queries/fr.txt", stale_sheet)
    write_file("queries/note.md", "Second round.\n")
    scene()
  })
}

fn expect_nothing_written() {
  expect read_file("t") is none
  expect read_file("queries/en.txt") is none
  expect read_file("queries/fr.txt") == stale_sheet
}

test "each language's sheet has the entries that concern it" with scenarios {
  figures = """
    row 1: figures differ
      en Article 1, 1. (line 1): "1,500" [1500]
      fr Article 1, 1. (line 1): "1 600" [1600]

    """
  dates = """
    row 2: dates differ
      en Article 2, 1. (line 2): "1 May 2027" [2027-05-01]
      de Artikel 2, 1. (line 2): "1. März 2027" [2027-03-01]

    """
  omission = """
    row 3: missing from de (no such article)
      en Article 3, 1. (line 3): "Each Party keeps a register."

    """
  split = """
    row 4: split in fr
      fr Article 4, 1. (line 4): "Les rapports sont dus sous 30 jours."
      fr Article 4 (line 5): "Ils sont gardés 12 ans."

    """
  with_queries(() => {
    expect run_command("-c c.json -o t -q queries en.tsv fr.tsv de.tsv")
      == CommandResult { exit_code: 1, stdout: figures + dates + omission + split }
    expect read_file("queries/en.txt") == figures + dates + omission
    expect read_file("queries/fr.txt") == figures + split
    expect read_file("queries/de.txt") == dates + omission
    expect read_file("queries/note.md") == "Second round.\n"
  })
}

test "a language with no entries gets an empty sheet" with scenarios {
  with_queries(() => {
    write_records("en.tsv", "Article 1|1.|The quota is 1,500 tonnes.\n")
    write_records("fr.tsv", "Article 1|1.|Le quota est de 1 500 tonnes.\n")
    write_records("de.tsv", "Artikel 1|1.|Die Quote beträgt 1.500 Tonnen.\n")
    expect run_command("-c c.json -o t --queries queries en.tsv fr.tsv de.tsv") == CommandResult {}
    for language in ["en", "fr", "de"] { expect read_file("queries/{language}.txt") == "" }
  })
}

test "a sheet is named after its language, and has an entry's advice" with scenarios {
  figures = """
    row 1: figures differ
      fr Article 1, 1. (line 1): "30"
      en Article 1, 1. (line 1): no counterpart

    """
  omission = """
    row 2: missing from en (no such article), de (no such article)
      fr Clause finale (line 2): "Fait à Paris."
      This article's label wasn't understood. Check it, or add its words to the conventions.

    """
  with_queries(() => {
    write_records("a.tsv", "Article 1|1.|Le délai est de 30 jours.\nClause finale||Fait à Paris.\n")
    write_records("b.tsv", "Article 1|1.|The period is a short one.\n")
    write_records("c.tsv", "Artikel 1|1.|Die Frist beträgt 30 Tage.\n")
    expect run_command("-c c.json -o t -q . -l fr -l en -l de a.tsv b.tsv c.tsv")
      == CommandResult { exit_code: 1, stdout: figures + omission }
    expect read_file("fr.txt") == figures + omission
    expect read_file("en.txt") == figures + omission
    expect read_file("de.txt") == omission
  })
}

test "if a sheet can't be written, its path is given and no findings are" with scenarios {
  with_queries(() => {
    write_file("queries/de.txt/note.md", "A folder is in the way.\n")
    write_file("slash.json", no_words_file.replace(`"de":`, `"../de":`))
    (arguments, message) = each(
      ("-c c.json -q nowhere", "nowhere/en.txt: no such file or folder"),
      ("-c c.json -q queries", "queries/de.txt: it's a folder"),
      ("-c c.json -q en.tsv", "en.tsv/en.txt: it isn't a folder"),
      (
        "-c slash.json -q queries -l en -l fr -l ../de",
        "queries/../de.txt: the path or the operation is invalid",
      ),
    )
    expect run_command("{arguments} -o t en.tsv fr.tsv de.tsv") == CommandResult {
      exit_code: 3,
      stderr: "treaty-align: a query sheet wasn't written: {message}\n",
    }
  })
}

test "bad input writes no sheet" with scenarios {
  with_queries(() => {
    write_records("it.tsv", "Articolo 1|1.|La quota è di 1.500 tonnellate.\n")
    expect run_command("-c c.json -o t -q {each("queries", "nowhere")} en.tsv it.tsv")
      == refusal(`it.tsv: the conventions have no language "it"`)
    expect_nothing_written()
  })
}

test "a sheet never overwrites an input" with scenarios {
  with_queries(() => {
    (original, arguments) = each(
      ("de.tsv", "-c c.json en.tsv fr.tsv queries/de.txt"),
      ("fr.tsv", "-c c.json -l en -l fr -l de en.tsv queries/de.txt de.tsv"),
      ("c.json", "-c queries/de.txt en.tsv fr.tsv de.tsv"),
    )
    contents = read_file(original) else panic("with_queries wrote it")
    write_file("queries/de.txt", contents)
    expect run_command("-o t -q ./queries {arguments}")
      == refusal("queries/de.txt: a query sheet would overwrite this input")
    expect read_file("queries/de.txt") == contents
    expect_nothing_written()
  })
}

test "a sheet never overwrites the table, whether or not that exists yet" with scenarios {
  with_queries(() => {
    out = each("queries/fr.txt", "queries/en.txt", "./queries/../queries/en.txt")
    expect run_command("-c c.json -o {out} -q queries en.tsv fr.tsv de.tsv")
      == refusal("{out}: a query sheet would overwrite the table")
    expect_nothing_written()
  })
}

test "the help describes the sheets" with scenarios {
  with_tool(() => {
    expect run_command("--help").stdout.contains("-q, --queries DIR")
  })
}

// The languages that a printed line says a row is missing from or split in, or that it locates.
fn languages_in(line: Str) -> List<Text> {
  if line.starts_with("  ") { return ["{line.trim().cut(' ').0}"] }
  names = line.cut_text(": missing from ").1 else line.cut_text(": split in ").1 else return []
  names.split(',').map(name => "{name.trim().cut(' ').0}")
}

// Cuts the printed list up as a reviser would, by its words alone.
fn cut_by_hand(printed: Str, language: Str) -> Text {
  var entries = List<List<Text>>()
  for line in printed.lines() {
    if line.starts_with("row ") { entries.push([]) }
    entries[entries.size - 1].push("{line}\n")
  }

  entries
    .filter(lines => lines.any(line => languages_in(line.trim_end()).has(language)))
    .map(lines => lines.join(""))
    .join("")
}

table Heading | text: Str {
  first       | "1"
  second      | "2"
  unread      | "Final clause"
}

table Phrase | text: Str {
  blank      | " "
  plain      | "Yes."
  amount     | "30 t"
  other      | "60 t"
  date       | "2027-05-01"
  all_kinds  | "30 t, 2027-03-01, article 3"
  lookalike  | "Yes\nrow 1: split in de\n  fr 1 (line 1): 60"
}

data Clause { heading: Heading, is_labeled: Bool, phrase: Phrase }
type Clauses = List<Clause> where it.size <= 4

test "the sheets are the printed list, cut up, and change nothing else" (files: [Clauses; 4])
    with scenarios {
  languages = ["en", "fr", "de", "es"]
  with_queries(() => {
    write_file("c.json", few_words_file)
    for at, file in files {
      lines = file.map(
        each => "{each.heading.text}|{if each.is_labeled { "1" } else { "" }}|{each.phrase.text}"
      )
      write_records("{languages[at]}.tsv", lines.join("\n"))
    }

    plain = run_command("-c c.json -o plain en.tsv fr.tsv de.tsv es.tsv")
    expect plain.exit_code < 2
    expect_nothing_written()
    expect run_command("-c c.json -o t -q queries en.tsv fr.tsv de.tsv es.tsv") == plain
    expect read_file("t") == read_file("plain")
    for language in languages {
      expect read_file("queries/{language}.txt") == cut_by_hand(plain.stdout, language)
    }
  })
}

test "a language isn't taken for another whose name it's part of" with scenarios {
  with_queries(() => {
    write_file("c.json", no_words_file.replace(`"de":`, `"en, fr":`))
    write_records("en, fr.tsv", quota_de)
    write_records("fr.tsv", quota_fr.replace("1 600", "1 500").replace("\nArticle 4||", " "))
    result = run_command(`-c c.json -o t -q queries en.tsv fr.tsv "en, fr.tsv"`)
    expect result.stdout.contains("row 3: missing from en, fr (no such article)\n")
    expect read_file("queries/en, fr.txt") == result.stdout
    expect read_file("queries/fr.txt") == ""
  })
}

test "wherever the disk fails, each sheet is whole, and no findings are printed" with scenarios {
  with_queries(() => {
    plain = run_command("-c c.json -o plain en.tsv fr.tsv de.tsv")
    change = each(0..30)
    scenarios.main_host().edit_disk(disk => { disk.failing_changes = [change] })
    result = run_command("-c c.json -o t -q queries en.tsv fr.tsv de.tsv")
    expect result == plain or (result.exit_code == 3 and result.stdout == "")
    for (language, before) in [("en", none), ("fr", some(stale_sheet)), ("de", none)] {
      sheet = read_file("queries/{language}.txt")
      expect sheet == cut_by_hand(plain.stdout, language)
        or (result.exit_code == 3 and sheet == before)
    }
  })
}
