// figures: tracks a running story's figures, and the copy that uses them. README.md has the guide.
import cli
import error
import io
import printf
import system
import zone { Zone }
import ./article { Unavailable }
import ./commands { Session }
import ./ledger { Stamp }
import ./lists
import ./markup { Markup }
import ./options { Margins, Options, Words }
import ./storage
import ./story { Story }
import ./views

// Every save goes through one function, and only the resolve command takes a passage off a list.
claim never uses files except [files.read, storage.change]
claim never uses Story.resolve except [Session.resolve]

type Nameless {}

Nameless is Shown {
  fn text(self) -> Text { "say who you are, with --by NAME" }
}

// Where the story is kept, and who is working on it.
type Desk { path: Path, editor: Text?, zone: Zone }

fn Desk.change<E>(
  self,
  may_create: Bool = false,
  apply: pure fn(Session, edit Story) -> Text fails E,
) -> Text {
  by = @editor else fail Nameless {}

  // The clock is read during this run's turn, so that changes are stamped in the order they're
  // made.
  storage.change(@path, may_create, (edit story) => {
    already = story.listed()
    message = apply(Session { stamp: Stamp { by, at: Clock.now() }, zone: @zone }, edit story)
    message + lists.additions(story, already, @zone)
  })
}

fn read_copy(file: cli.FileOrDash) -> Markup {
  input = io.reader_or_stdin(file.path())
  bytes = input.read_all()
  markup.parse(bytes.utf8() else fail error.other("the copy isn't UTF-8 text"))
}

fn run(options: Options) -> Text {
  desk = Desk {
    path: options.story?.path() else "figures.json",
    editor: options.by else Words.of("{Env.get("USER") else ""}"),
    zone: zone.local(system.time_zone()),
  }

  match options.command {
    :add(name, amount, sourcing) => desk.change(may_create: true, (session, edit story) => {
      session.add(edit story, name, amount, sourcing)
    })
    :update(name, amount, sourcing) =>
      desk.change((session, edit story) => { session.update(edit story, name, amount, sourcing) })
    :correct(name, amount, correcting) => desk.change((session, edit story) => {
      session.correct(edit story, name, amount, correcting)
    })
    :list => views.figures(storage.load(desk.path), desk.zone)
    :history(name) => views.history(storage.load(desk.path), name, desk.zone)
    :draft(article, file, drafting) => {
      markup = read_copy(file)
      desk.change((session, edit story) => session.draft(edit story, article, markup, drafting))
    }
    :publish(article, file, publishing) => {
      markup = read_copy(file)
      desk.change((session, edit story) => session.publish(edit story, article, markup, publishing))
    }
    :close(article) => desk.change((_, edit story) => commands.close(edit story, article))
    :show(article) => commands.show(storage.load(desk.path), article, desk.zone)
    :report(reporting) => lists.report(storage.load(desk.path), reporting.overtaken, desk.zone)
    :resolve(items, resolving) =>
      desk.change((session, edit story) => { session.resolve(edit story, items, resolving) })
    :rules(margins) => if margins == Margins {} {
      views.rules(storage.load(desk.path).rules)
    } else {
      desk.change((session, edit story) => session.set_margins(edit story, margins))
    }
    :plain(file) => {
      markup = read_copy(file)
      markup.check_times(desk.zone)
      markup.plain
    }
  }
}

// Copy and sources come from other people, so they mustn't be able to drive the terminal.
fn printable(text: Str) -> Text {
  text.split('\n').map(line => printf.replace_control_chars(line)).join("\n")
}

fn main() -> u8 {
  options = cli.read<Options>("figures") catch e { return cli.report(e) }
  output = run(options) catch e {
    io.print_error(printable("figures: {e}"))
    return if e is ledger.Refusal(_) | Unavailable(_) | commands.Refused(_) { 1 } else { 2 }
  }

  // Plain copy is on its way to be published, so it keeps its tabs and line endings.
  shown = if options.command is :plain(_) { output } else { printable(output) }
  io.with_stdout(print => print(shown)) catch e {
    return io.report(3, "figures: the command was carried out, but its output was lost: {e}")
  }

  0
}
