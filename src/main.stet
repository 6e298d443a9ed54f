// Loads the researcher's files, and then runs the browser on the terminal until she quits.
import cli
import io
import screen_io { ScreenIo }
import system
import terminal
import extra/term_ui as ui
import ./analysis { Analysis }
import ./blanks
import ./browser { Browser }
import ./choices { Choices, SizeLimit }
import ./load
import ./view

type Codes = Text where not codes_in(it).has(""), "a code can't be empty"
type BranchName = Text where not blanks.trim(it).is_empty(), "can't be empty"

// Ranks the gene functions that turn up unusually often in your list of genes.
data Options {
  list: cli.File,              // your interesting genes, one on each line
  measured: cli.File,          // all the genes that were measured, one on each line
  vocabulary: cli.File,        // the terms, in OBO format
  annotations: cli.File,       // which genes have which terms: GAF, or a gene, a tab and a term
  skip_evidence: List<Codes>,  // skip the GAF lines with these evidence codes, such as IEA,NAS
  branch: BranchName?,         // test only the terms of this branch (namespace)
  min_size: SizeLimit?,        // test only the terms with at least N compared genes
  max_size: SizeLimit?,        // test only the terms with at most N compared genes
}

Options is cli.Cli {
  skip_evidence as "--skip-evidence CODES",
  branch as "--branch NAME",
  min_size as "--min-size N",
  max_size as "--max-size N"
}

fn Options.choices(self) -> Choices {
  Choices {
    skipped_codes: @skip_evidence.flat_map(codes => codes_in(codes)),
    branch: @branch.map(name => "{blanks.trim(name)}"),
    min_size: @min_size,
    max_size: @max_size,
  }
}

fn codes_in(option: Str) -> List<Text> { option.split(',').map(code => "{blanks.trim(code)}") }

// How long the program has to finish after a signal such as SIGTERM.
const time_to_stop = 5s

// Takes over the terminal, runs the view until it ends, and then puts the terminal back.
fn browse(analysis: Analysis) -> ui.Ending {
  var browser = Browser(analysis)
  (ending, received) = terminal.full_screen(time_to_stop, screen => with ScreenIo = screen.io() {
    ui.run(edit browser, (edit draft, edit provider) => with ui.View = edit provider {
      view.show(analysis, edit draft)
    })
  })

  // If a signal stopped the program, it exits by that signal once main has returned.
  if received is some(signal) { Signals.exit_with_signal(signal) }
  ending
}

fn main() -> u8 {
  options = cli.read<Options>("genes-share") catch e { return cli.report(e) }

  // As a `where` on Options, this would keep `stet needs` from seeing which files are read.
  if options.min_size is some(least) and options.max_size is some(most) and least > most {
    return cli.report(cli.invalid("genes-share", "--min-size is above --max-size"))
  }

  files = load.Files {
    listed: options.list.path(),
    measured: options.measured.path(),
    vocabulary: options.vocabulary.path(),
    annotations: options.annotations.path(),
  }

  analysis = load.read_all(files, options.choices()) catch e {
    return io.report(1, "genes-share: {system.unquoted_line(e.message)}")
  }

  ending = browse(analysis) catch e {
    return io.report(1, "genes-share: can't use the terminal: {e}")
  }

  match ending {
    :quit => 0
    :interrupted => 130  // as a shell reports Ctrl-C
  }
}
