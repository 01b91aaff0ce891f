// The command: reads the files, aligns them and writes the results. No other module uses a port.
import cli
import io
import system
import ./alignment { Version }
import ./conventions
import ./parallel_table
import ./records
import ./report { Entry }

// Aligns a treaty's language versions, and prints their omissions and mismatched figures.
data Options {
  conventions: cli.File,  // each language's number conventions and month names, as JSON
  out: cli.File,  // where to write the parallel table
  queries: cli.File?,  // an existing folder in which to write each language's findings, as fr.txt
  languages: List<Text>,  // each version's language in turn, if it isn't named as in fr.tsv
  files: List<cli.File>,  // tab-delimited records, in a file for each language
}
  where files.size >= 2, "give at least two versions",
    languages.size == 0 or languages.size == files.size,
    "give one --language for each version, or none"

Options is cli.Cli {
  conventions as "-c --conventions"
  out as "-o --out"
  queries as "-q --queries DIR"
  languages as "-l --language NAME"
  files as "VERSION"
}

type BadInput { message: Text }

// Both texts/fr.tsv and treaty.fr.tsv are in "fr".
fn language_in_name(path: Str) -> Text {
  name = path.cut_last('/').1 else path
  stem = name.cut_last('.').0
  stem.cut_last('.').1 else stem
}

fn read_input(file: cli.File, out: cli.File) -> List<u8> {
  if io.is_same_file(file.path(), out.path()) {
    fail BadInput { message: "{file.text()}: the table would overwrite this input" }
  }

  io.read(file.path())
}

fn read_versions(options: Options) -> List<Version> {
  claim every io.read(input, _) returned _ {
    identical(input, options.conventions.path())
      or any file in options.files { identical(input, file.path()) }
  }

  supplied = read_input(options.conventions, options.out)
  known = conventions.parse(supplied) catch e {
    fail BadInput { message: "{options.conventions.text()}: {e.message}" }
  }

  var versions = List<Version>()
  for index, file in options.files {
    language = options.languages.get(index) else language_in_name(file.text())
    rules = known.get(language) else fail BadInput {
      message: "{file.text()}: the conventions have no language \"{language}\"",
    }

    if versions.any(version => version.language == language) {
      fail BadInput { message: "{file.text()}: another version is already in \"{language}\"" }
    }

    contents = read_input(file, options.out)
    articles = records.parse(contents) catch e {
      fail BadInput { message: "{file.text()}:{e.line}: {e.problem.message}" }
    }

    versions.push(Version { language, rules, articles })
  }

  versions
}

fn sheet_path(folder: cli.File, language: Str) -> Path {
  path: Path = "{folder.path()}/{language}.txt"
  if not path.is_valid() {
    fail io.Error { path: "{folder.text()}/{language}.txt", reason: :invalid }
  }

  path
}

// On a first run neither exists yet, so only their names can tell.
fn is_table(sheet: Path, out: Path) -> Bool {
  if io.exists(out) { return io.is_same_file(sheet, out) }
  io.is_within(sheet, out) and io.is_within(out, sheet)
}

fn spare_input(file: cli.File, sheet: Path) {
  if io.is_same_file(file.path(), sheet) {
    fail BadInput { message: "{file.text()}: a query sheet would overwrite this input" }
  }
}

spec fn spares_inputs(options: Options, sheet: Path) -> Bool {
  io.is_same_file(options.conventions.path(), sheet) returned false
    and every file in options.files { io.is_same_file(file.path(), sheet) returned false }
}

// Where each version's sheet goes, or nothing if there are to be no sheets.
fn place_sheets(options: Options, versions: [Version]) -> List<Path> {
  claim if succeeds {
    result.size == if options.queries is none { 0 } else { versions.size }
  }

  claim if succeeds {
    every sheet in result { spares_inputs(options, sheet) }
  }

  folder = options.queries else return []
  var sheets = List<Path>()
  for done, version in versions {
    invariant sheets.size == done
    invariant every placed in sheets { spares_inputs(options, placed) }

    sheet = sheet_path(folder, version.language)
    spare_input(options.conventions, sheet)
    for file in options.files { spare_input(file, sheet) }
    if is_table(sheet, options.out.path()) {
      fail BadInput { message: "{options.out.text()}: a query sheet would overwrite the table" }
    }

    sheets.push(sheet)
  }

  sheets
}

// Some names only show themselves to be one file once it's written, as fr.txt and FR.txt may.
fn spare_output(written: Path, sheet: Path) {
  if io.is_same_file(written, sheet) {
    fail io.Error {
      path: "{sheet.display()} (just written as {written.display()})",
      reason: :exists,
    }
  }
}

fn write_sheet(sheet: Path, text: Str) { io.save(sheet, text) }

fn write_sheets(sheets: [Path], entries: [Entry], out: Path) {
  claim if succeeds { write_sheet never failed }
  claim if succeeds {
    every version, sheet in sheets {
      write_sheet(sheet, report.sheet(entries, version)) returned _
    }
  }

  for version, sheet in sheets {
    invariant every write_sheet(earlier, _) returned _ {
      any at in 0..version { identical(earlier, sheets[at]) }
    }

    invariant every done, earlier in sheets[..version] {
      write_sheet(earlier, report.sheet(entries, done)) returned _
    }

    spare_output(out, sheet)
    for earlier in 0..version {
      invariant every at in 0..earlier { io.is_same_file(sheets[at], sheet) returned false }

      spare_output(sheets[earlier], sheet)
    }

    write_sheet(sheet, report.sheet(entries, version))
  }
}

fn report_error(exit_code: u8, message: Str) -> u8 {
  io.report(exit_code, "treaty-align: {system.unquoted_line(message)}")
}

fn report_unwritten_sheet(failure: io.Error) -> u8 {
  report_error(3, "a query sheet wasn't written: {failure.unquoted()}")
}

fn write_table(out: Path, table: Str) { io.save_or_print(out, add => add(table)) }

// The table and the sheets are all that's written to a file, and never to one that was read.
claim never uses files except [files.read, write_table, write_sheet]

claim before write_table(out, _) {
  every io.read(input, _) returned _ { io.is_same_file(input, out) returned false }
}

claim before write_sheet(sheet, _) {
  every io.read(input, _) returned _ { io.is_same_file(input, sheet) returned false }
}

// No sheet takes the place of the table.
claim before write_sheet(sheet, _) {
  any write_table(out, _) returned _ { io.is_same_file(out, sheet) returned false }
}

// Nor of another sheet.
claim before write_sheet(sheet, _) {
  every write_sheet(earlier, _) returned _ { io.is_same_file(earlier, sheet) returned false }
}

// It's the table of the versions that were read.
claim before write_table(_, table) {
  any alignment.align(versions) returned sections {
    parallel_table.is_table_of(table, versions, sections)
      and any read_versions(_) returned read { identical(read, versions) }
  }
}

fn main() -> u8 {
  // Unless there's an error, the table is written and all of the findings are printed.
  claim if result < 2 { write_table returned _ }
  claim if result < 2 {
    any alignment.align(versions) returned sections {
      any io.write_stdout(printed) returned _ {
        printed == report.joined(report.describe(versions, sections))
          and (result == 0) == (printed.size == 0)
      }
    }
  }

  // So is each sheet, from the same entries. After bad input, nothing is written.
  claim if result < 2 {
    any write_sheets(sheets, entries, _) returned _ {
      (any place_sheets(_, _) returned placed { identical(placed, sheets) })
        and any io.write_stdout(printed) returned _ { printed == report.joined(entries) }
    }
  }

  claim if result == 2 { write_table never called and write_sheet never called }
  claim if write_sheet failed _ { result == 3 and io.write_stdout never called }

  options = cli.read<Options>("treaty-align") catch e { return cli.report(e) }
  versions = read_versions(options) catch e {
    return match e {
      BadInput(bad) => report_error(2, bad.message)
      io.Error(failure) => report_error(2, "{failure.unquoted()}")
    }
  }

  sheets = place_sheets(options, versions) catch e {
    return match e {
      BadInput(bad) => report_error(2, bad.message)
      io.Error(failure) => report_unwritten_sheet(failure)
    }
  }

  sections = alignment.align(versions)
  write_table(options.out.path(), parallel_table.render(versions, sections)) catch e {
    return report_error(3, "the table wasn't written: {e.unquoted()}")
  }

  entries = report.describe(versions, sections)
  write_sheets(sheets, entries, options.out.path()) catch e { return report_unwritten_sheet(e) }

  findings = report.render(entries)
  io.write_stdout(findings) catch e {
    return report_error(3, "the findings weren't written: {e.unquoted()}")
  }

  if findings.is_empty() { 0 } else { 1 }
}
