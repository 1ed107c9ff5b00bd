import cli
import file_trees
import io
import json
import printf
import system
import ./conditions
import ./export { NewQuestionnaire }
import ./missing { Code }
import ./questionnaire { InvalidQuestionnaire }
import ./report
import ./sheet { InvalidResponses }
import ./tools

// Converts a questionnaire with forward jumps into one with display conditions, and carries its
// responses across.
data Options {
  questionnaire: cli.File,  // the questions and their jumps, as JSON
  responses: cli.File,      // a row for each respondent, as CSV
  out: cli.File,            // a new folder for questionnaire.json, responses.csv and report.txt
  missing: Code?,           // what the sheet has in place of a blank, such as NA or -99
}

Options is cli.Cli {
  questionnaire as "QUESTIONNAIRE",
  responses as "RESPONSES",
  out as "-o --out FOLDER",
  missing as "--missing CODE"
}

// Of a repeated option, `cli.read` keeps the last. Its `reject_repeats` would refuse a second --out
// too, and with a list the help would say that --missing can be repeated.
fn read_options() -> Options {
  options = cli.read<Options>("survey-jumps")

  // `cli.read` has refused any value that looks like an option, so up to `--` these are all names.
  var code_count = 0
  for argument in Env.args() {
    if argument == "--" { break }
    if argument == "--missing" or argument.starts_with("--missing=") { code_count += 1 }
  }

  if code_count > 1 {
    fail cli.invalid("survey-jumps", "--missing was given more than once")
  }

  options
}

// Files are written only as one whole folder, and only after both inputs have been converted.
claim never uses files except [
  io.read_text,
  file_trees.save_tree_with,
  file_trees.TreeWriter.add_file,
]

claim before save(_, outputs) {
  any convert(_, _, _) returned converted { converted == outputs }
}

claim never uses file_trees.save_tree_with except [save]

// The folder never takes the place of one that's there. Even an empty one says who may read it.
claim before file_trees.save_tree_with(_, options, _) {
  not options.replace_target and not options.allow_empty_target
}

pub data Outputs { questionnaire: Text, responses: Text, report: Text, warnings: List<Text> }

pub fn convert(questionnaire_source: Str, responses_source: Str, code: Code? = none) -> Outputs {
  // The same answers lead through the same questions, in the same order, in both files.
  claim if succeeds {
    questionnaire.decode(questionnaire_source) returns written
      and json.try_decode<NewQuestionnaire>(result.questionnaire) is some(new)
      and every cells: List<Text> {
        if cells.size == written.questions.size {
          tools.ask_the_same(written.questions, new.questions, cells)
        }
      }
  }

  // The title is kept, and so is all of each question but its jumps.
  claim if succeeds {
    questionnaire.decode(questionnaire_source) returns written
      and json.try_decode<NewQuestionnaire>(result.questionnaire) is some(new)
      and new.title == written.title
      and tools.read_the_same(written.questions, new.questions)
  }

  // A condition only mentions earlier questions.
  claim if succeeds {
    json.try_decode<NewQuestionnaire>(result.questionnaire) is some(new)
      and tools.only_look_back(new.questions)
  }

  // The questions that get "never" are those that are reported as unreachable.
  claim if succeeds {
    questionnaire.parse(questionnaire_source) returns parsed
      and json.try_decode<NewQuestionnaire>(result.questionnaire) is some(new)
      and (every at, question in new.questions {
        (question.show is :for_nobody) == report.unreachable(parsed).has(at)
      })
      and every at in report.unreachable(parsed) {
        result.report.contains(report.unreachable_line(parsed.questions[at]))
      }
  }

  // The sheet is the one that `sheet.convert` vouches for, and each answer that it drops is
  // reported.
  claim if succeeds {
    questionnaire.parse(questionnaire_source) returns parsed
      and sheet.convert(parsed, responses_source, code) returns responses
      and result.responses == responses.sheet
      and (every each in responses.stranded { result.report.contains(report.stranded_line(each)) })
      and result.report == report.to_text(parsed, responses)
  }

  // The report names each question that offers the code, with the sheet's count for it.
  claim if succeeds and code is some(text) {
    questionnaire.parse(questionnaire_source) returns parsed
      and sheet.convert(parsed, responses_source, code) returns responses
      and responses.tally is some(tally)
      and tally.code == text
      and tally.is_for(parsed.questions)
      and every each in tally.by_question {
        if each is some(kept) { result.report.contains(report.kept_line(kept)) }
      }
  }

  survey = questionnaire.parse(questionnaire_source)
  converted = sheet.convert(survey, responses_source, code)
  derived = export.shortest_conditions(survey)
  exported = export.to_json(survey, derived)
  spec given = questionnaire.decode(questionnaire_source).questions
  prove every saved: NewQuestionnaire {
    every cells: List<Text> {
      if cells.size == given.size and export.is_export_of(saved, survey, derived) {
        tools.ask_the_same(given, saved.questions, cells)
      }
    }
  } by {
    tools.both_tools_ask_the_same(given, survey, derived, saved, cells)
  }

  // Without this step, the claim about earlier questions takes a long search.
  prove every saved: NewQuestionnaire {
    if export.is_export_of(saved, survey, derived) { tools.only_look_back(saved.questions) }
  } by {
    tools.exports_only_look_back(survey, derived, saved)
  }

  prove every at in 0..survey.questions.size {
    (derived[at] is :when([])) == not survey.flow.reachable()[at]
  } by {
    conditions.never_means_unreachable(survey.flow, derived, at)
  }

  Outputs {
    questionnaire: exported,
    report: report.to_text(survey, converted),
    responses: take converted.sheet,
    warnings: converted.tally?.warnings() else [],
  }
}

// The folder appears whole or not at all. The report is saved in it, so that a sheet is never left
// without the list of the answers that it dropped.
fn save(folder: Path, outputs: Outputs) {
  options = system.TreeOptions { max_total_bytes: Size.largest(), mode: 0o666 }
  file_trees.save_tree_with(folder, options, tree => {
    tree.add_file("questionnaire.json", fill: add => add(outputs.questionnaire))
    tree.add_file("responses.csv", fill: add => add(outputs.responses))
    tree.add_file("report.txt", fill: add => add(outputs.report))
  })
}

// Respondents wrote some of this, so it mustn't be able to control the terminal.
fn print_report(text: Str) {
  var printed = ""
  for line in text.lines() { printed.add("{printf.replace_control_chars(line)}\n") }
  io.write_stdout(printed)
}

// Prints each message on standard error, and returns the exit code.
fn complain(exit_code: u8, file: cli.File, messages: [Text]) -> u8 {
  for message in messages {
    _ = io.report(exit_code, "survey-jumps: {file.path()}: {system.unquoted_line(message)}")
  }

  exit_code
}

fn main() -> u8 {
  // Once the inputs have been converted, the exit code is 0 just when the folder was saved.
  claim if convert returned _ { (result == 0) == (save returned _) }

  // If any other way of printing fails, the runtime chooses the exit code.
  claim never uses Stdout except [io.write_stdout, cli.read, cli.report]

  options = read_options() catch e { return cli.report(e) }
  outputs = convert(
    io.read_text(options.questionnaire.path()),
    io.read_text(options.responses.path()),
    options.missing,
  ) catch failure {
    return match failure {
      InvalidQuestionnaire(e) => complain(1, options.questionnaire, [e.message])
      InvalidResponses(e) => complain(1, options.responses, e.messages)
      io.Error(e) => io.report(2, "survey-jumps: {e}")
    }
  }

  save(options.out.path(), outputs) catch e { return complain(3, options.out, ["{e}"]) }
  _ = complain(0, options.questionnaire, outputs.warnings)
  print_report(outputs.report) catch e {
    if e.reason is :closed { return 0 }  // The reader has seen enough, as with `| head`.
    return complain(0, options.out, ["it was saved, but its report.txt couldn't be printed"])
  }

  0
}
