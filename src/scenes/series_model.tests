// Generated runs of weighings, repeats and withdrawals, compared with a model.
import server/scenarios { CommandResult }
import ../main { in_lab }
import ../series { ReadingCount }
import ./lab { check_row, code_at, lines, name_at, setup, type_plainly }
import ./outcome { expect_stop_at, number, taken, with_withdrawals, withdrawn }

type Position = Int where 0 <= it <= 18

// The ways to ask for the menu. Only a full series takes `no`, as the answer to closing it.
type Request = w | withdraw | no

// Without `fill`, few runs would get as far as the last readings.
type Step = weigh(u8) | fill(u8) | repeat | withdraw(Position, Request) | mistype

// `entered_at` counts the answers before this one, and `copied_from` is a position in the row.
data Entry { mass: Text, entered_at: Size, copied_from: Size? = none }

// A plain model of one series, from the rules in README.md. It shares no code with the program.
data Model {
  row: List<Entry?>,
  typed: List<Text> = [],
  // What the technician should be told: each mass that s took, and each weighing that's withdrawn.
  taken: List<F64> = [],
  withdrawn: List<Text> = [],
  // How many of the typed answers it takes to reach the first that's refused.
  refused_at: Size? = none,
}

fn Model.next_empty(self) -> Size? { @row.find_where(entry => entry is none) }

// The mass that's typed also depends on its position, so that a mix-up of two weighings shows.
fn Model.weigh(edit self, seed: u8) {
  at = @next_empty() else return
  mass = if at % 2 == 0 { "{seed}.{at.zero_pad(2)}" } else { "-0.{seed.zero_pad(3)}{at / 2}" }
  @row[at] = Entry { mass, entered_at: @typed.size }
  @typed.push(mass)
}

fn Model.refuse(edit self, answer: Str) {
  @typed.push(answer)
  if @refused_at is none { @refused_at = @typed.size }
}

fn Model.repeat(edit self) {
  at = @next_empty() else return @refuse("s")
  var alike = List<(Size, Entry)>()
  for other, place in @row {
    if place is some(entry) and other % 2 == at % 2 { alike.push((other, entry)) }
  }

  (source, last) = alike.max_by(((_, entry)) => entry.entered_at) else return @refuse("s")
  @row[at] = Entry { mass: last.mass, entered_at: @typed.size, copied_from: source }
  @typed.push("s")
  @taken.push(number(last.mass))
}

fn Model.withdraw(edit self, at: Size, request: Request) {
  if @row[at] is none { return }

  word = if request is :no and @next_empty() is not none { "w" } else { request.name }
  @typed.push("{word} {code_at(at)}")
  before = copy @row
  @row[at] = none

  // A copy goes once its source has gone. No chain of copies is longer than the row.
  for _ in before {
    for other, place in before {
      if place is some(entry) and entry.copied_from is some(source) and @row[source] is none {
        @row[other] = none
      }
    }
  }

  for other, place in before {
    if place is some(entry) and @row[other] is none {
      mass = number(entry.mass)
      @withdrawn.push("{name_at(other)}: {if mass == 0.0 { 0.0 } else { mass }}")  // It's never -0.
    }
  }
}

fn Model.follow(edit self, step: Step) {
  match step {
    :weigh(seed) => @weigh(seed)
    :fill(seed) => while @next_empty() is not none { @weigh(seed) }
    :repeat => @repeat()
    :withdraw(position, request) => @withdraw(position % @row.size, request)
    :mistype => @refuse("oops")
  }
}

// Pipes the model's answers in. If one is refused, that has to stop the check, and they're then
// typed at a terminal instead.
fn Model.run(self, readings: ReadingCount) -> CommandResult {
  piped = check_row(readings, @typed.join(" "))
  count = @refused_at else return piped
  expect_stop_at("{setup} {@typed[..count].join(" ")}".words().count(), piped)
  type_plainly(lines("{setup} {@typed.join(" ")} y y"), readings)
}

test "any run of weighings, repeats and withdrawals ends as a model says" (steps: List<Step>)
    with scenarios {
  readings = each(4, 10)
  var model = Model { row: List.filled(2 * readings - 1, none) }
  for step in steps + [Step.fill(100)] { model.follow(step) }

  kept = model.row.map(entry => entry?.mass else panic("the last step fills the row"))
  in_lab(() => {
    result = model.run(readings)
    expected = check_row(readings, kept.join(" "))
    expect result.exit_code == expected.exit_code and result.exit_code <= 1
    expect taken(result).map(number) == model.taken and withdrawn(result) == model.withdrawn
    expect result.stdout == with_withdrawals(expected.stdout, model.withdrawn.size)
  })
}
