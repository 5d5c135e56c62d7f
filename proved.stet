// This file is only here for its proofs, which are about whole histories of calls.
import ./core/model { Host }
import ./core/reports { without_sets }
import ./core/views { are_plain, keeps_promises, pictures_of }
import ./reconciler { Command, Handle, Reconciler, View, root }

// What a caller does: show a view, or clear the screen if it's none.
pub type Frame = View<Int, Text>?

spec fn top_of(frame: Frame) -> [View<Int, Text>] {
  if frame is some(view) { [view] } else { [] }
}

spec fn has_no_global_keys(frames: [Frame]) -> Bool {
  every frame in frames { are_plain(top_of(frame)) }
}

// README.md's rule on versions.
spec fn has_safe_versions(frames: [Frame]) -> Bool {
  every i in 1..frames.size { keeps_promises(top_of(frames[i - 1]), top_of(frames[i])) }
}

// Returns all the commands that a new reconciler gives for the frames.
pub fn replay(frames: [Frame]) -> List<Command<Int, Text>> {
  spec host = Host<Int, Text>.empty().run_all(result)

  // Whatever the versions are, a host can run every command, and no node is left behind.
  claim if has_no_global_keys(frames) { not host.is_broken and host.has_no_strays() }

  // If they're safe, the host shows what the last frame describes, whatever came before it.
  claim if has_no_global_keys(frames)
      and has_safe_versions(frames)
      and frames.last() is some(last) {
    host.shows(host.node(root).children, pictures_of(top_of(last)))
  }

  var screen = Reconciler<Int, Text>.new(), commands = List<Command<Int, Text>>()
  for index, frame in frames {
    invariant if has_no_global_keys(frames) {
      screen.is_plain() and identical(screen.host(), Host<Int, Text>.empty().run_all(commands))
    }

    invariant if has_safe_versions(frames) {
      screen.is_showing(top_of(if index == 0 { none } else { frames[index - 1] }))
    }

    next = if frame is some(view) { screen.update(view) } else { screen.clear() }
    proof model.running_in_turn(Host<Int, Text>.empty(), commands, next)
    commands.append(next)
  }

  commands
}

pub data Report { handle: Handle, name: Text, value: Text? }

// A frame, and the reports that come just before it.
pub data Turn { reports: List<Report>, frame: Frame }

// A turn's commands, and those that it would have if no report were ever made.
pub data Outcome { actual: List<Command<Int, Text>>, unreported: List<Command<Int, Text>> }

// Shows the frames with two new reconcilers, and gives the reports to only one.
pub fn replay_twice(turns: [Turn]) -> List<Outcome> {
  claim result.size == turns.size

  // A report never makes a node be created, placed or destroyed.
  claim every outcome in result {
    without_sets(outcome.actual) == without_sets(outcome.unreported)
  }

  // It's used up by the next update.
  claim every i, outcome in result {
    if turns[i].reports.is_empty() { outcome.actual == outcome.unreported }
  }

  var screen = Reconciler<Int, Text>.new(), twin = Reconciler<Int, Text>.new()
  var outcomes = List<Outcome>()
  for index, turn in turns {
    invariant screen.has_trees_of(twin) and screen.has_no_reports() and twin.has_no_reports()
    invariant outcomes.size == index

    for report in turn.reports {
      invariant screen.has_trees_of(twin)
      invariant if turn.reports.is_empty() { screen.has_no_reports() }

      screen.report(report.handle, report.name, report.value)
    }

    outcomes.push(
      if turn.frame is some(view) {
        Outcome { actual: screen.update(view), unreported: twin.update(view) }
      } else {
        Outcome { actual: screen.clear(), unreported: twin.clear() }
      }
    )
  }

  outcomes
}
