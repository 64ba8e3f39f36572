// rooms PLAN LOG [--at TIME]
//
// A housekeeping board that shows which guests are likely to wait for their rooms.
import cli
import io
import screen_io { ScreenIo }
import system
import terminal
import zone
import extra/term_ui as ui
import ./app { App }
import ./desk { Desk, Mode, Sources }
import ./minutes
import ./view

// Shows which of today's guests are likely to wait for their rooms, and what would help.
data Options {
  plan: cli.File,  // the day's rooms, attendants' lists and guests
  log: cli.File,   // what has happened so far, which the board follows
  at: Text?,       // rehearse from this time, such as 12:00, and write nothing
}

Options is cli.Cli { plan as "PLAN", log as "LOG", at as "--at TIME" }

// How long the program has to finish after a signal such as SIGTERM.
const time_to_stop = 5s
const refresh_interval = 1s

// The only way that the board changes a file is by adding to it, and it never cuts off a failed
// write.
claim never uses files except [files.read, io.open_appender, io.Appender.add, io.Appender.sync]
claim before io.open_appender(_, _, _, is_append_only) { is_append_only }

fn run_on_screen(edit app: App) -> ui.Ending {
  (ending, received) = terminal.full_screen(time_to_stop, screen => with ScreenIo = screen.io() {
    ui.run(edit app, (edit draft, edit provider) => with ui.View = edit provider {
      if ui.every("refresh", refresh_interval) { draft.refresh() }
      view.show(edit draft)
    })
  })

  // If a signal stopped the program, it exits by that signal once main has returned.
  if received is some(signal) { Signals.exit_with_signal(signal) }
  ending
}

fn main() -> u8 {
  options = cli.read<Options>("rooms") catch e { return cli.report(e) }
  mode: Mode = if options.at is some(text) {
    start = minutes.parse(text)
      else return cli.report(cli.invalid("rooms", "--at takes a time such as 12:00"))
    :rehearsal(start)
  } else {
    :live(zone.local(system.time_zone()) catch e { return io.report(2, "rooms: {e}") })
  }

  sources = Sources { plan: options.plan.path(), log: options.log.path(), mode }
  opened = Desk.open(sources) catch trouble {
    return io.report(1, "rooms: {system.unquoted_line(trouble.message)}")
  }

  var app = App { desk: opened }
  ending = run_on_screen(edit app) catch e {
    return io.report(1, "rooms: can't use the terminal: {e}")
  }

  match ending {
    :quit => 0
    :interrupted => 130  // as a shell reports Ctrl-C
  }
}
