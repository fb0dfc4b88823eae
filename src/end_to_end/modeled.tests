// Compares whole sessions with the plain model in src/session_model.tests.
import server/scenarios { read_file }
import ../entries { Field }
import ../session_model { Hop, Sitting, Step }
import ./harness { type_lines, with_tool }
import ./terminals { start_without_editor, type_into, type_without_editor }

// Runs a session for each list of steps, and compares all that it prints and saves with the model.
fn expect_sessions_as_modeled(sessions: [List<Step>]) {
  is_script = each(false, true)
  with_tool(() => {
    var disk = session_model.Disk {}
    for steps in sessions {
      expected = Sitting.of(disk, steps, is_script)
      disk = expected.disk

      run = if is_script { type_lines(expected.typed) } else { type_without_editor(expected.typed) }
      expect run.stdout == expected.printed
      ending = if expected.stopped_at is some(line) { "hop: stopped at line {line}\n" } else { "" }
      expect run.stderr.strip_suffix(ending)?.lines().size == expected.refusals
      expect run.exit_code == if is_script { min(expected.refusals, 1) } else { 0 }
      for file in session_model.File.all { expect read_file(file.name) == disk.report(file) }
    }
  })
}

fn all_answers(hop: Hop) -> List<Step> { List.filled(12, Step.answer(hop)) }

type Steps = List<Step> where it.size <= 24

// The second session finishes and saves a worksheet, which generated steps seldom would.
test "sessions agree with a plain model" (first: Steps, second: Steps, third: Steps)
    with scenarios {
  expect_sessions_as_modeled([
    first,
    all_answers(:example) + [:save(:ridge, true)] + second,
    third,
    [:recall],
  ])
}

test "a hop is recalled with the diversity that it was left with, whatever was done to it" (
  steps: Steps,
) with scenarios {
  start: List<Step> = each([], [:off(:spacing)], [:set(:separation, :other), :off(:separation)])
  expect_sessions_as_modeled([
    [:set(:spacing, :example), :answer(:example)],
    start + [:recall] + steps,
    [:recall],
  ])
}

test "changing any one entry of a finished worksheet leaves the others alone" with scenarios {
  changes = Field.all.flat_map(field => {
    steps: List<Step> = [:set(field, :other), :show, :name(field), :answer(:example), :show]
    steps
  })

  expect_sessions_as_modeled([all_answers(:example) + changes, [:recall]])
}

test "opening a report replaces every entry, for this session and the next" with scenarios {
  others = Field.all.map(field => Step.set(field, :other))
  expect_sessions_as_modeled([
    all_answers(:example) + [:save(:ridge, true)] + others + [:open(:ridge, true), :help, :show],
    [:recall],
  ])
}

type Window = left | right

// A window with no step is closed, and opened again.
data Move { window: Window, step: Step? }
type Moves = List<Move> where it.size <= 24

// Each window first finishes and saves a hop of its own, which generated steps seldom would.
fn first_moves(window: Window, hop: Hop, file: session_model.File) -> List<Move> {
  (all_answers(hop) + [:save(file, true)]).map(step => Move { window, step })
}

// After each move, compares all that its window has printed with the model.
fn expect_windows_as_modeled(moves: [Move]) {
  start = first_moves(:left, :example, :ridge) + first_moves(:right, :other, :valley)
  with_tool(() => {
    var disk = session_model.Disk {}
    var windows = Window.all.map(_ => (start_without_editor(), Sitting.of(disk, [], false)))
    for move in start + moves {
      edit window = windows[Int(move.window)]
      if move.step is some(step) {
        (window.1.disk, window.1.typed) = (disk, "")
        window.1.carry_out(step)
        disk = window.1.disk
        type_into(window.0, window.1.typed)
      } else {
        type_into(window.0, "quit\n")
        window = (start_without_editor(), Sitting.of(disk, [], false))
      }

      expect window.0.stdout() == window.1.printed
    }

    expected = Sitting.of(disk, [:recall, :recall], false)
    expect type_without_editor(expected.typed).stdout == expected.printed
  })
}

test "windows that take turns agree with a plain model" (moves: Moves) with scenarios {
  expect_windows_as_modeled(moves)
}

data FileMove { window: Window, is_save: Bool, file: session_model.File, is_yes: Bool }
type FileMoves = List<FileMove> where it.size <= 12

test "windows that share reports agree with a plain model" (moves: FileMoves) with scenarios {
  expect_windows_as_modeled(moves.map(move => Move {
    window: move.window,
    step: if move.is_save { :save(move.file, move.is_yes) } else { :open(move.file, move.is_yes) },
  }))
}
