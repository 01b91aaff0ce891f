// These tests run the real main on a simulated machine. They cover the command itself. Other test
// files borrow the helpers below to try their own subjects through it.
import csv
import server/scenarios { CommandResult, check_all_or_nothing, read_file, run_command, write_file }
import ./helpers { example_conventions, few_words_file, no_words_file }

const english = "Article 1\t(a)\tPay 1,500.50\nby May 1, 2027.\n"
const french = "Article premier\ta)\tPayer 1 500,5 le 1er mai 2027.\n"

pub fn with_tool(scene: fn()) {
  scenarios.run(main, autostart: false, files: [("en.tsv", english), ("a.fr.tsv", french)], () => {
    write_file("c.json", example_conventions)
    scene()
  })
}

pub fn refusal(message: Str) -> CommandResult {
  CommandResult { exit_code: 2, stderr: "treaty-align: {message}\n" }
}

// Runs the command on files that have bars for tabs.
pub fn expect_findings(supplied: [u8], versions: [(Str, Str)], findings: Str) {
  with_tool(() => {
    write_file("c.json", supplied)
    for (name, records) in versions { write_file(name, records.replace("|", "\t")) }
    expect run_command("-c c.json -o t {versions.map(each => each.0).join(" ")}")
      == CommandResult { exit_code: Int(not findings.is_empty()), stdout: findings }
  })
}

test "versions that agree give a table and no findings" with scenarios {
  with_tool(() => {
    expect run_command("-c c.json -o t en.tsv a.fr.tsv") == CommandResult {}
    expect read_file("t")?.replace("\t", "|") == """
      row|en article|en paragraph|en wording|fr article|fr paragraph|fr wording
      1|Article 1|(a)|"Pay 1,500.50
      by May 1, 2027."|Article premier|a)|Payer 1 500,5 le 1er mai 2027.

      """
  })
}

test "bad input is refused, and no table is written" with scenarios {
  with_tool(() => {
    write_file("de.tsv", "1\t1\tGut\n2\tSchlecht\n")
    (arguments, message) = each(
      ("es.tsv", "es.tsv: no such file or folder"),
      ("xx.tsv", `xx.tsv: the conventions have no language "xx"`),
      ("a.fr.tsv -l es -l es", `a.fr.tsv: another version is already in "es"`),
      (
        "de.tsv",
        "de.tsv:2: expected an article label, a paragraph label and wording, with tabs between",
      ),
    )
    expect run_command("-c c.json -o t en.tsv {arguments}") == refusal(message)
    expect read_file("t") is none
  })
}

test "a record with two fields is refused by its file and line" with scenarios {
  with_tool(() => {
    write_file("c.json", no_words_file)
    write_file("en.tsv", "Article 1\t1.\tIt applies.\n")
    write_file("fr.tsv", "Article 1\t1.\tElle s'applique.\nArticle 2\tElle dure.\n")
    expect run_command("-c c.json -o t en.tsv fr.tsv") == refusal(
      "fr.tsv:2: expected an article label, a paragraph label and wording, with tabs between"
    )
  })
}

test "a word with two values is bad input" with scenarios {
  with_tool(() => {
    write_file("c.json", few_words_file.replace(`"vingtième": 20`, `"vingtième": 20, "douze": 20`))
    expect run_command("-c c.json -o t en.tsv a.fr.tsv")
      == refusal(`c.json: fr: "douze" has two values`)
  })
}

test "a wrong command line is refused" with scenarios {
  with_tool(() => {
    expect run_command("-c c.json -o t en.tsv").stderr.contains("at least two versions")
    expect run_command("-c c.json -o t -l en en.tsv a.fr.tsv").stderr.contains("one --language")
    expect run_command("-c en.tsv -o t en.tsv a.fr.tsv").exit_code == 2
    expect run_command("-c c.json -o missing/t en.tsv a.fr.tsv").exit_code == 3
  })
}

test "an input is never overwritten" with scenarios {
  with_tool(() => {
    input = each("c.json", "en.tsv", "a.fr.tsv")
    before = read_file(input)
    expect run_command("-c c.json -o ./{input} en.tsv a.fr.tsv")
      == refusal("{input}: the table would overwrite this input")
    expect read_file(input) == before
  })
}

test "whatever fails, the table is the old one or the new one" with scenarios {
  with_tool(() => {
    write_file("t", "old")
    check_all_or_nothing("-c c.json -o t en.tsv a.fr.tsv")
  })
}

type Few = Int where 1 <= it <= 3
data Record { article: Few, label: Few, wording: Text, amount: Few }
type Records = List<Record> where it.size <= 6

// This ends with a word, since blank lines at a record's end aren't part of it.
fn wording_of(record: Record) -> Text {
  record.wording.replace("\r", "\r\n") + " {record.amount} t"
}

fn fields_of(record: Record) -> List<Text> {
  ["{record.article}", "{record.label}", wording_of(record)]
}

// This covers what the proofs leave out: reading the files, and the bytes that reach the disk.
test "any files come back in the table, and each gap in it is printed" (files: [Records; 3])
    with scenarios {
  languages = ["en", "fr", "ru"]
  with_tool(() => {
    for at, file in files {
      lines = file.map(
        each => "{each.article}\t{each.label}\t" + wording_of(each).replace("\n", "\n\t\t")
      )
      write_file("{languages[at]}.tsv", lines.join("\n"))
    }

    result = run_command("-c c.json -o t en.tsv fr.tsv ru.tsv")
    expect result.exit_code == Int(not result.stdout.is_empty())
    lines = copy csv.rows(read_file("t") else panic("the table is missing"), '\t')[1..]
    for at, file in files {
      cells = lines.map(line => copy line[1 + 3 * at..4 + 3 * at]).filter(cell => cell[0] != "")
      expect cells == file.map(each => fields_of(each))
    }

    var omissions = List<Text>()
    for row in lines.chunks_by(line => copy line[0]) {
      expect Set.of(
        row.flat_map(line => [line[1], line[4], line[7]]).filter(label => label != "")
      ).size == 1
      lacking = [0, 1, 2].filter(at => row.all(line => line[1 + 3 * at] == ""))
      if lacking.is_empty() { continue }
      omissions.push("row {row[0][0]}: missing from {lacking.map(at => languages[at]).join(", ")}")
    }

    printed = result.stdout.replace(" (no such article)", "")
    expect printed.lines()
        .filter(line => line.starts_with("row ") and line.contains("missing"))
        .join("\n")
      == omissions.join("\n")
  })
}
