// These tests run the real main on a simulated machine.
import csv
import server/scenarios { CommandResult, check_all_or_nothing, read_file, run_command, write_file }
import ./helpers { example_conventions, few_words_file, no_words_file }

const english = "Article 1\t(a)\tPay 1,500.50\nby May 1, 2027.\n"
const french = "Article premier\ta)\tPayer 1 500,5 le 1er mai 2027.\n"

pub fn with_tool(scene: fn()) {
  scenarios.run(main, autostart: false, files: [("en.tsv", english), ("a.fr.tsv", french)], () => {
    write_file("c.json", example_conventions)
    scene()
  })
}

pub fn refusal(message: Str) -> CommandResult {
  CommandResult { exit_code: 2, stderr: "treaty-align: {message}\n" }
}

test "versions that agree give a table and no findings" with scenarios {
  with_tool(() => {
    expect run_command("-c c.json -o t en.tsv a.fr.tsv") == CommandResult {}
    expect read_file("t")?.replace("\t", "|") == """
      row|en article|en paragraph|en wording|fr article|fr paragraph|fr wording
      1|Article 1|(a)|"Pay 1,500.50
      by May 1, 2027."|Article premier|a)|Payer 1 500,5 le 1er mai 2027.

      """
  })
}

test "bad input is refused, and no table is written" with scenarios {
  with_tool(() => {
    write_file("de.tsv", "1\t1\tGut\n2\tSchlecht\n")
    (arguments, message) = each(
      ("es.tsv", "es.tsv: no such file or folder"),
      ("xx.tsv", `xx.tsv: the conventions have no language "xx"`),
      ("a.fr.tsv -l es -l es", `a.fr.tsv: another version is already in "es"`),
      (
        "de.tsv",
        "de.tsv:2: expected an article label, a paragraph label and wording, with tabs between",
      ),
    )
    expect run_command("-c c.json -o t en.tsv {arguments}") == refusal(message)
    expect read_file("t") is none
  })
}

test "a wrong command line is refused" with scenarios {
  with_tool(() => {
    expect run_command("-c c.json -o t en.tsv").stderr.contains("at least two versions")
    expect run_command("-c c.json -o t -l en en.tsv a.fr.tsv").stderr.contains("one --language")
    expect run_command("-c en.tsv -o t en.tsv a.fr.tsv").exit_code == 2
    expect run_command("-c c.json -o missing/t en.tsv a.fr.tsv").exit_code == 3
  })
}

test "an input is never overwritten" with scenarios {
  with_tool(() => {
    input = each("c.json", "en.tsv", "a.fr.tsv")
    before = read_file(input)
    expect run_command("-c c.json -o ./{input} en.tsv a.fr.tsv")
      == refusal("{input}: the table would overwrite this input")
    expect read_file(input) == before
  })
}

test "whatever fails, the table is the old one or the new one" with scenarios {
  with_tool(() => {
    write_file("t", "old")
    check_all_or_nothing("-c c.json -o t en.tsv a.fr.tsv")
  })
}

type Few = Int where 1 <= it <= 3
data Record { article: Few, label: Few, wording: Text, amount: Few }
type Records = List<Record> where it.size <= 6

// This ends with a word, since blank lines at a record's end aren't part of it.
fn wording_of(record: Record) -> Text {
  record.wording.replace("\r", "\r\n") + " {record.amount} t"
}

fn fields_of(record: Record) -> List<Text> {
  ["{record.article}", "{record.label}", wording_of(record)]
}

// This covers what the proofs leave out: reading the files, and the bytes that reach the disk.
test "any files come back in the table, and each gap in it is printed" (files: [Records; 3])
    with scenarios {
  languages = ["en", "fr", "ru"]
  with_tool(() => {
    for at, file in files {
      lines = file.map(
        each => "{each.article}\t{each.label}\t" + wording_of(each).replace("\n", "\n\t\t")
      )
      write_file("{languages[at]}.tsv", lines.join("\n"))
    }

    result = run_command("-c c.json -o t en.tsv fr.tsv ru.tsv")
    expect result.exit_code == Int(not result.stdout.is_empty())
    lines = copy csv.rows(read_file("t") else panic("the table is missing"), '\t')[1..]
    for at, file in files {
      cells = lines.map(line => copy line[1 + 3 * at..4 + 3 * at]).filter(cell => cell[0] != "")
      expect cells == file.map(each => fields_of(each))
    }

    var omissions = List<Text>()
    for row in lines.chunks_by(line => copy line[0]) {
      expect Set.of(
        row.flat_map(line => [line[1], line[4], line[7]]).filter(label => label != "")
      ).size == 1
      lacking = [0, 1, 2].filter(at => row.all(line => line[1 + 3 * at] == ""))
      if lacking.is_empty() { continue }
      omissions.push("row {row[0][0]}: missing from {lacking.map(at => languages[at]).join(", ")}")
    }

    printed = result.stdout.replace(" (no such article)", "")
    expect printed.lines()
        .filter(line => line.starts_with("row ") and line.contains("missing"))
        .join("\n")
      == omissions.join("\n")
  })
}

// Runs the command on files that have bars for tabs.
pub fn expect_findings(supplied: [u8], versions: [(Str, Str)], findings: Str) {
  with_tool(() => {
    write_file("c.json", supplied)
    for (name, records) in versions { write_file(name, records.replace("|", "\t")) }
    expect run_command("-c c.json -o t {versions.map(each => each.0).join(" ")}")
      == CommandResult { exit_code: Int(not findings.is_empty()), stdout: findings }
  })
}

test "spelled numbers that differ are quoted with their values" with scenarios {
  versions = [
    (
      "en.tsv",
      """
        Article 1|1.|It enters into force three months after the twentieth ratification.
        Article 2|1.|It binds a State on the ninetieth day.
        Article 3|1.|Objections are due within one hundred and eighty days.
        Article 4|1.|Notice is given twenty days ahead.
        """,
    ),
    (
      "fr.tsv",
      """
        Article 1|1.|Elle entre en vigueur six mois après la vingtième ratification.
        Article 2|1.|Elle lie l'État le trentième jour.
        Article 3|1.|Les objections sont reçues dans les cent quatre-vingts jours.
        Article 4|1.|L'avis est donné vingt et un jours avant.
        """,
    ),
  ]
  expect_findings(each(few_words_file, example_conventions), versions, """
    row 1: figures differ
      en Article 1, 1. (line 1): "three" [3]
      fr Article 1, 1. (line 1): "six" [6]
    row 2: figures differ
      en Article 2, 1. (line 2): "ninetieth" [90]
      fr Article 2, 1. (line 2): "trentième" [30]
    row 4: figures differ
      en Article 4, 1. (line 4): "twenty" [20]
      fr Article 4, 1. (line 4): "vingt et un" [21]

    """)
}

test "spelled numbers, digits and Chinese numerals agree" with scenarios {
  versions = [
    (
      "en.tsv",
      """
        Article 1|1.|Denunciation takes effect after twelve months.
        Article 2|1.|Members serve two five-year terms.
        Article 3|1.|The fleet has between one hundred and two hundred vessels.
        Article 4|1.|The Fund keeps five per cent of two million dollars.
        Article 5|1.|A decision under article 5 needs a two-thirds majority by the ninetieth day.
        Article 6|1.|Done this twenty-third day of May, one thousand nine hundred and sixty-nine.
        """,
    ),
    (
      "fr.tsv",
      """
        Article 1|1.|La dénonciation prend effet après 12 mois.
        Article 2|1.|Les membres exercent deux mandats de cinq ans.
        Article 3|1.|La flotte compte de 100 à 200 navires.
        Article 4|1.|Le Fonds garde cinq pour cent de 2 000 000 de dollars.
        Article 5|1.|Une décision prise selon l'article 5 exige les deux tiers des voix avant le quatre-vingt-dixième jour.
        Article 6|1.|Fait le vingt-trois mai mil neuf cent soixante-neuf.
        """,
    ),
    (
      "zh.tsv",
      """
        第1条|1.|退约于十二个月后生效。
        第2条|1.|成员任期五年，可任两届。
        第3条|1.|船队有一百至二百艘船。
        第4条|1.|基金保留二百万美元的百分之五。
        第5条|1.|根据第五条作出的一项决定须在第九十天前获三分之二多数。
        第6条|1.|一九六九年五月二十三日订立。
        """,
    ),
  ]
  expect_findings(each(few_words_file, example_conventions), versions, "")
}

test "fractions are compared whole" with scenarios {
  versions = [
    (
      "en.tsv",
      """
        Article 1|1.|Decisions need a two-thirds majority.
        Article 2|1.|One third of the members may call a session.
        Article 3|1.|Amendments need three fourths of the votes.
        Article 4|1.|A quorum is two thirds of the members.
        Article 5|1.|Half of the members name a fifth conciliator.
        """,
    ),
    (
      "fr.tsv",
      """
        Article 1|1.|Les décisions sont prises à la majorité des trois quarts.
        Article 2|1.|Un tiers des membres peut convoquer la session.
        Article 3|1.|Les amendements exigent les 3/4 des voix.
        Article 4|1.|Le quorum est de 3/2 des membres.
        Article 5|1.|La moitié des membres nomme un cinquième conciliateur.
        """,
    ),
  ]
  expect_findings(each(few_words_file, example_conventions), versions, """
    row 1: figures differ
      en Article 1, 1. (line 1): "two-thirds" [2/3]
      fr Article 1, 1. (line 1): "trois quarts" [3/4]
    row 4: figures differ
      en Article 4, 1. (line 4): "two thirds" [2/3]
      fr Article 4, 1. (line 4): "3", "2"

    """)
}

test "doubtful words aren't reported, and don't hide digits" with scenarios {
  versions = [
    (
      "en.tsv",
      """
        Article 1|1.|A member may refer a dispute with a third State to one or more arbitrators.
        Article 2|1.|Both States shall sign.
        Article 3|1.|Withdrawal takes effect after one year.
        Article 4|1.|A State pays 1% of the budget.
        Article 5|1.|It needs 100 votes and 5% of the shares.
        """,
    ),
    (
      "fr.tsv",
      """
        Article 1|1.|Un membre peut soumettre un différend avec un État tiers à des arbitres.
        Article 2|1.|Les deux États signent.
        Article 3|1.|Le retrait prend effet après deux ans.
        Article 4|1.|Un État paie une fraction du budget.
        Article 5|1.|Il faut 5 pour cent des actions.
        """,
    ),
  ]
  expect_findings(each(few_words_file, example_conventions), versions, """
    row 3: figures differ
      en Article 3, 1. (line 3): no counterpart
      fr Article 3, 1. (line 3): "deux" [2]
    row 4: figures differ
      en Article 4, 1. (line 4): "1"
      fr Article 4, 1. (line 4): no counterpart
    row 5: figures differ
      en Article 5, 1. (line 5): "100"
      fr Article 5, 1. (line 5): no counterpart

    """)
}

test "repeats count once, and dates may be spelled" with scenarios {
  versions = [
    (
      "en.tsv",
      """
        Article 1|1.|Replies are due in thirty (30) days.
        Article 2|1.|Appeals are due in thirty (30) days.
        Article 3|1.|Fees are due in thirty (60) days.
        Article 4|1.|It applies from 1 January 1995.
        Article 5|1.|It met from 3 to 12 June 1992.
        Article 6|1.|Done this tenth day of December 1982.
        """,
    ),
    (
      "fr.tsv",
      """
        Article 1|1.|Les réponses sont dues sous trente jours.
        Article 2|1.|Les recours sont dus sous 60 (soixante) jours.
        Article 3|1.|Les droits sont dus sous trente jours.
        Article 4|1.|Elle s'applique dès le premier janvier 1995.
        Article 5|1.|Elle a siégé du trois au douze juin 1992.
        Article 6|1.|Fait le douze décembre 1982.
        """,
    ),
  ]
  expect_findings(each(few_words_file, example_conventions), versions, """
    row 2: figures differ
      en Article 2, 1. (line 2): "thirty (30)" [30]
      fr Article 2, 1. (line 2): "60 (soixante)" [60]
    row 3: figures differ
      en Article 3, 1. (line 3): "60"
      fr Article 3, 1. (line 3): no counterpart
    row 6: dates differ
      en Article 6, 1. (line 6): "tenth day of December 1982" [1982-12-10]
      fr Article 6, 1. (line 6): "douze décembre 1982" [1982-12-12]

    """)
}

test "labels and references may be spelled" with scenarios {
  versions = [
    (
      "en.tsv",
      """
        Article Thirteen|1.|Part II applies.
        Article Twenty-One. Rights of third States|1.|The second paragraph of article five applies.
        Article Thirty|1.|No reservation may be made.
        """,
    ),
    (
      "fr.tsv",
      """
        Article 13|1.|La deuxième partie s'applique.
        Article 21. Droits des autres États|1.|Le deuxième alinéa de l'article 5 s'applique.
        Article trente et un|1.|Aucune réserve n'est admise.
        """,
    ),
  ]
  expect_findings(each(few_words_file, example_conventions), versions, """
    row 3: missing from fr (no such article)
      en Article Thirty, 1. (line 3): "No reservation may be made."
    row 4: missing from en (no such article)
      fr Article trente et un, 1. (line 3): "Aucune réserve n'est admise."

    """)
}

test "a language with no number words is compared by its digits" with scenarios {
  versions = [
    (
      "en.tsv",
      """
        Article 1|1.|It lasts twenty-five years.
        Article 2|1.|Replies are due in one hundred and eighty days.
        Article 3|1.|Notice is twelve months.
        """,
    ),
    (
      "es.tsv",
      """
        Artículo 1|1.|Dura treinta años.
        Artículo 2|1.|Se responde en ciento ochenta días.
        Artículo 3|1.|El preaviso es de 12 meses.
        """,
    ),
    (
      "de.tsv",
      """
        Artikel 1|1.|Es gilt fünfundzwanzig Jahre.
        Artikel 2|1.|Die Antwort erfolgt binnen hundertachtzehn Tagen.
        Artikel 3|1.|Die Frist beträgt 12 Monate.
        """,
    ),
  ]
  expect_findings(few_words_file, versions, """
    row 2: figures differ
      en Article 2, 1. (line 2): "one hundred and eighty" [180]
      de Artikel 2, 1. (line 2): "hundertachtzehn" [118]
    row 3: figures differ
      en Article 3, 1. (line 3): no counterpart
      es Artículo 3, 1. (line 3): "12"

    """)
}

test "a word with two values is bad input" with scenarios {
  with_tool(() => {
    write_file("c.json", few_words_file.replace(`"vingtième": 20`, `"vingtième": 20, "douze": 20`))
    expect run_command("-c c.json -o t en.tsv a.fr.tsv")
      == refusal(`c.json: fr: "douze" has two values`)
  })
}
